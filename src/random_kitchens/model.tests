// A plain model of what reaches each plate. The program searches backward from the plate. The model
// shares none of its code, and plays the day forward a minute at a time.
import ./worlds {
  Label, Use, World, food_count, menu_claims, minute_count, product_count, stations,
}

// What's in a food or on a station, each with the fewest steps by which it got there.
pub type Sources = Map<Text, Int>

fn merge(from: Sources, edit to: Sources, more: Int = 0) {
  for source, steps in from {
    to[source] = min(to.get(source) else steps + more, steps + more)
  }
}

fn carry(from: Sources, edit to: Sources) { merge(from, edit to, 1) }

// What's in each thing so far. Every batch is kept by itself.
data Day {
  foods: List<Sources>,      // each product, and each recipe as it's written
  stand_ins: List<Sources>,  // what each food's kitchen-wide substitutes bring
  batches: List<Sources>,
  residue: Map<Text, Sources>,
}

// Returns what's in all that the food's name means in this minute.
fn World.named(self, day: Day, food: Int, minute: Int) -> Sources {
  var all = day.stand_ins[food]
  on_hand = @on_hand(food, minute)
  if on_hand.is_empty() { merge(day.foods[food], edit all) }
  for index in on_hand { merge(day.batches[index], edit all) }
  all
}

// The same, when the time isn't known.
fn World.named_untimed(self, day: Day, food: Int, with_batches: Bool = true) -> Sources {
  var all = day.stand_ins[food]
  merge(day.foods[food], edit all)
  for index, batch in @batches {
    if with_batches and batch.food == food { merge(day.batches[index], edit all) }
  }

  all
}

fn World.cook(self, edit day: Day, minute: Int, with_substitutes: Bool) {
  for flow in @flows {
    if with_substitutes or not flow.is_substitute {
      carry(@named_untimed(day, flow.from), edit day.foods[flow.to])
    }
  }

  for flow in @swaps {
    if with_substitutes {
      carry(@named_untimed(day, flow.from, flow.from != flow.to), edit day.stand_ins[flow.to])
    }
  }

  for index, batch in @batches {
    for flow in batch.flows {
      if batch.minute == minute and (with_substitutes or not flow.is_substitute) {
        carry(@named(day, flow.from, minute), edit day.batches[index])
      }
    }
  }
}

// Plays one minute of a use, which has every batch that's on hand in any of its minutes.
fn World.touch(self, edit day: Day, use: Use) {
  for food in use.foods {
    for minute in use.minute..=use.last() {
      if @lacks(food, minute) { continue }
      carry(@named(day, food, minute), edit day.residue.get_or_insert(use.station, Map()))
      left = day.residue[use.station]
      if not @is_batched(food) { carry(left, edit day.foods[food]) }
      for index in @on_hand(food, minute) { carry(left, edit day.batches[index]) }
    }
  }
}

// What a path has in it. Each kind may also have what those before it do.
pub type PathKind = of_ingredients | with_substitute | with_contact

// Returns, for each food, all that's in it when it's served, by paths up to this kind.
pub fn carried(world: World, kind: PathKind) -> List<Sources> {
  var day = Day {
    foods: List.filled_by(food_count, food => Map.of_pairs([("f{food}", 0)])),
    stand_ins: List.filled(food_count, Map<Text, Int>()),
    batches: List.filled(world.batches.size, Map<Text, Int>()),
    residue: Map.of(stations, station => (station, Map.of_pairs([(station, 0)]))),
  }

  // A minute's uses are played both before its cleanings and after them.
  for half in 0..2 * minute_count {
    minute = half / 2
    now = world.uses.filter(use => kind == :with_contact and use.is_during(minute))
    for station, edit left in day.residue {
      if half % 2 == 1 and world.is_cleaned_at(station, minute) { left = Map() }
    }

    loop {
      before = copy day
      world.cook(edit day, minute, with_substitutes: kind != :of_ingredients)
      for use in now { world.touch(edit day, use) }
      if before == day { break }
    }
  }

  List.filled_by(food_count, food => world.named(day, food, minute_count))
}

// A label can only stand against one of the diet's two allergens.
fn allergen_at_issue(wording: Str, label: Label) -> Text {
  if wording.strip_prefix("free of ") is some(allergen) { return allergen }
  if label.allergen == "milk" { "milk" } else { "almond" }
}

// Returns what a label means for a claim to be free of `allergen`, if it counts against it.
fn meaning(label: Label, allergen: Str, is_listed: Bool, is_permitted: Bool) -> Text? {
  if label.allergen == "nuts" and allergen == "almond" { return "unknown as to almond" }
  if label.allergen != allergen and not (label.allergen == "almond" and allergen == "nuts") {
    return none
  }

  if label.kind == "unknown" { return "unknown as to {label.allergen}" }
  if not is_permitted { return "may contain {label.allergen} by contact" }
  if label.kind == "may contain" { return "may contain {label.allergen}" }
  if is_listed { return "contains {label.allergen}" }
  "contains {label.allergen} if a substitute is used"
}

// Returns a line for each verdict, and one for each source that stands against a claim.
pub fn expected(world: World) -> List<Text> {
  listed = carried(world, :of_ingredients)
  permitted = carried(world, :with_substitute)
  touched = carried(world, :with_contact)
  var lines = List<Text>()
  for dish in 0..food_count {
    if world.lacks(dish, minute_count) { continue }
    for wording in menu_claims {
      var reasons = List<Text>()
      for station in stations {
        if touched[dish].has(station) { reasons.push("{station} unknown") }
      }

      for food in 0..=product_count {
        name = "f{food}"
        if not touched[dish].has(name) { continue }
        if food == product_count or world.labels[food] is none {
          reasons.push("{name} unknown")
        } else if world.labels[food] is some(label)
            and meaning(
              label,
              allergen_at_issue(wording, label),
              listed[dish].has(name),
              permitted[dish].has(name),
            ) is some(reason) {
          reasons.push("{name} {reason}")
        }
      }

      subject = "f{dish}: {wording}"
      lines.push("{subject} is {if reasons.is_empty() { "supported" } else { "UNSUPPORTED" }}")
      for reason in reasons { lines.push("{subject}, {reason}") }
    }
  }

  lines.sorted()
}
