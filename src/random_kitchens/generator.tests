// Draws the random kitchens. A seed always gives the same one.
import random
import ./worlds {
  Batch, Cleaning, Discard, Flow, Label, Use, World, clock, food_count, food_names, menu_claims,
  minute_count, product_count, stations,
}

const tracked: List<Text> = ["milk", "nuts", "almond"]  // Almond is in the group nuts.
const label_kinds: List<Text> = ["contains", "may contain", "unknown"]

// Each of these has the kinds of line that the one before it does, and more.
pub type Batching = no_batches | makes | additions

// The kitchen may name a food that has none on hand.
pub fn careless_world(seed: u64, batching: Batching, has_long_uses: Bool) -> World {
  var rng = random.new(seed), world = World {}
  world.lines = ["allergens: milk, nuts, almond", "group nuts: almond", "equipment: fryer, grill"]
  world.lines.append(["diets: plain", "diet plain: free of milk", "diet plain: free of almond"])
  for food in 0..product_count { world.add_product(food, edit rng) }
  for food in product_count + 1..food_count { world.add_recipe(food, edit rng) }
  for _ in 0..rng.below(3) { world.add_substitutes(edit rng) }
  for station in stations {
    if rng.below(4) > 0 { world.add_cleaning(Cleaning { minute: 0, station }) }
  }

  for _ in 0..rng.below(12) {
    if rng.below(4) == 0 {
      world.add_cleaning(Cleaning {
        minute: rng.below(minute_count),
        station: stations[rng.below(2)],
      })
    } else {
      world.add_use(has_long_uses, edit rng)
    }
  }

  if batching != :no_batches { world.add_batches(edit rng) }
  if batching == :additions { world.add_additions(edit rng) }
  if world.uses.is_empty() { world.lines.push("no equipment used") }
  for food in 0..food_count {
    for wording in menu_claims { world.lines.push("menu f{food}: {wording}") }
  }

  rng.shuffle(edit world.lines)
  world
}

// Returns a careless kitchen without the lines that would be refused.
pub fn random_world(seed: u64, batching: Batching, has_long_uses: Bool) -> World {
  var world = careless_world(seed, batching, has_long_uses)

  // Leaving out a batch may put other lines at fault, so this goes on until none is.
  loop {
    faulty = world.unstocked_log_lines() + world.lines_with_no_make()
    if faulty.is_empty() { break }
    world.leave_out(faulty)
  }

  // The menu comes last, since a food that has lost all its `make` lines may be served again.
  world.leave_out(world.unstocked_menu_lines())
  if world.uses.is_empty() { world.lines.push_unique("no equipment used") }
  world
}

// Returns the additions and the discards of foods that have no `make` line.
fn World.lines_with_no_make(self) -> List<Text> {
  @batches.filter(batch => not @is_batched(batch.food)).map(batch => batch.line)
    + @discards.filter(discard => not @is_batched(discard.food)).map(discard => discard.line())
}

fn World.leave_out(edit self, lines: [Text]) {
  @lines.retain(line => not lines.has(line))
  @uses.retain(use => not lines.has(use.line()))
  @batches.retain(batch => not lines.has(batch.line))
  @discards.retain(discard => not lines.has(discard.line()))
}

fn World.add_product(edit self, food: Int, edit rng: random.Rng) {
  if rng.below(8) == 0 {
    @lines.push("product f{food}: no declaration")
    @labels.push(none)
    return
  }

  label = Label { kind: label_kinds[rng.below(3)], allergen: tracked[rng.below(3)] }
  @lines.push("product f{food}: contains nothing; {label.kind} {label.allergen}")
  @labels.push(label)
}

fn World.add_recipe(edit self, food: Int, edit rng: random.Rng) {
  (list, flows) = random_list(food, edit rng)
  line = "recipe f{food}: {list}"
  @flows.append(flows.map(flow => Flow { ..flow, line }))
  @lines.push(line)
}

fn World.add_substitutes(edit self, edit rng: random.Rng) {
  to = rng.below(food_count)
  substitutes = some_foods(edit rng)
  line = "substitute for f{to}: {food_names(substitutes)}"
  words = "may be used in place of f{to}"
  for from in substitutes {
    @swaps.push(Flow { from, to, is_substitute: true, words, line })
  }

  @lines.push(line)
}

fn World.add_cleaning(edit self, cleaning: Cleaning) {
  @lines.push(cleaning.line())
  @cleanings.push(cleaning)
}

fn World.add_use(edit self, may_be_long: Bool, edit rng: random.Rng) {
  foods = some_foods(edit rng)
  var use = Use { minute: rng.below(minute_count), station: stations[rng.below(2)], foods }
  if may_be_long {
    end = rng.below(minute_count)
    if end > use.minute { use.end = end }
  }

  @lines.push(use.line())
  @uses.push(use)
}

fn World.add_batches(edit self, edit rng: random.Rng) {
  for food in product_count + 1..food_count {
    if rng.below(4) == 0 { continue }
    for _ in 0..1 + rng.below(4) {
      minute = rng.below(minute_count)
      var line = "{clock(minute)} make f{food}", flows = @flows.filter(flow => flow.to == food)
      if rng.below(2) == 0 {
        (list, own) = random_list(food, edit rng)
        line.add(": {list}")
        flows = own
      }

      @batches.push(Batch { minute, food, flows, line })
      @lines.push(line)
    }

    for _ in 0..rng.below(4) {
      discard = Discard { minute: rng.below(minute_count), food }
      @discards.push(discard)
      @lines.push(discard.line())
    }
  }
}

fn World.add_additions(edit self, edit rng: random.Rng) {
  for food in 0..food_count {
    if not @is_batched(food) { continue }
    for _ in 0..rng.below(4) {
      addition = random_addition(food, edit rng)
      @lines.push(addition.line)
      @batches.push(addition)
    }
  }
}

pub fn random_addition(food: Int, edit rng: random.Rng) -> Batch {
  minute = rng.below(minute_count)
  (list, flows) = random_list(food, edit rng)
  Batch { minute, food, flows, line: "{clock(minute)} add to f{food}: {list}", is_addition: true }
}

fn random_list(food: Int, edit rng: random.Rng) -> (Text, List<Flow>) {
  var line = "", flows = List<Flow>(), original = 0
  for index in 0..1 + rng.below(3) {
    from = rng.below(food)
    is_substitute = index > 0 and rng.below(2) == 0
    if index > 0 {
      line.add(if is_substitute { " or " } else { ", " })
    }

    line.add("f{from}")
    if not is_substitute { original = from }
    words = if is_substitute {
      "may go into f{food} in place of f{original}"
    } else {
      "goes into f{food}"
    }

    flows.push(Flow { from, to: food, is_substitute, words })
  }

  (line, flows)
}

// Usually returns one food.
fn some_foods(edit rng: random.Rng) -> List<Int> {
  var foods: List<Int> = [rng.below(food_count)]
  while rng.below(4) == 0 { foods.push(rng.below(food_count)) }
  foods
}
