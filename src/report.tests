// Compares the report on random kitchens with a plain model. The program searches backward from
// each plate. The model shares none of its code, and plays the day forward a minute at a time.
import random
import ./records { Mistake, Record }

const tracked: List<Text> = ["milk", "nuts", "almond"]  // Almond is in the group nuts.
const menu_claims: List<Text> = ["free of milk", "free of nuts", "free of almond", "plain"]
const label_kinds: List<Text> = ["contains", "may contain", "unknown"]
const stations: List<Text> = ["fryer", "grill"]
const minute_count = 8

// The first foods are products, then one has no record, and the rest are recipes.
const product_count = 4
const food_count = 9

data Label { kind: Text, allergen: Text }

// Only a long use has an `end`.
data Use { minute: Int, station: Text, foods: List<Int>, end: Int? = none }
data Cleaning { minute: Int, station: Text }

// `words` are what the report should print for it, and `line` is the record that it should cite.
data Flow { from: Int, to: Int, is_substitute: Bool, words: Text, line: Text = "" }

// `flows` lead from the batch's ingredients, and have the words of a recipe's. An addition is kept
// as one more batch.
data Batch { minute: Int, food: Int, flows: List<Flow>, line: Text, is_addition: Bool = false }
data Discard { minute: Int, food: Int }

// What's in a food or on a station, each with the fewest steps by which it got there.
type Sources = Map<Text, Int>

data World {
  lines: List<Text> = [],
  labels: List<Label?> = [],  // Every product that's declared has one allergen.
  flows: List<Flow> = [],     // of the recipes
  swaps: List<Flow> = [],     // of the kitchen-wide substitutes
  uses: List<Use> = [],
  cleanings: List<Cleaning> = [],
  batches: List<Batch> = [],
  discards: List<Discard> = [],
}

// Each of these has the kinds of line that the one before it does, and more.
type Batching = no_batches | makes | additions

// The kitchen may name a food that has none on hand.
fn careless_world(seed: u64, batching: Batching, has_long_uses: Bool) -> World {
  var rng = random.new(seed), world = World {}
  world.lines = ["allergens: milk, nuts, almond", "group nuts: almond", "equipment: fryer, grill"]
  world.lines.append(["diets: plain", "diet plain: free of milk", "diet plain: free of almond"])
  for food in 0..product_count { world.add_product(food, edit rng) }
  for food in product_count + 1..food_count { world.add_recipe(food, edit rng) }
  for _ in 0..rng.below(3) { world.add_substitutes(edit rng) }
  for station in stations {
    if rng.below(4) > 0 { world.add_cleaning(Cleaning { minute: 0, station }) }
  }

  for _ in 0..rng.below(12) {
    if rng.below(4) == 0 {
      world.add_cleaning(Cleaning {
        minute: rng.below(minute_count),
        station: stations[rng.below(2)],
      })
    } else {
      world.add_use(has_long_uses, edit rng)
    }
  }

  if batching != :no_batches { world.add_batches(edit rng) }
  if batching == :additions { world.add_additions(edit rng) }
  if world.uses.is_empty() { world.lines.push("no equipment used") }
  for food in 0..food_count {
    for wording in menu_claims { world.lines.push("menu f{food}: {wording}") }
  }

  rng.shuffle(edit world.lines)
  world
}

// Returns a careless kitchen without the lines that would be refused.
fn random_world(seed: u64, batching: Batching, has_long_uses: Bool) -> World {
  var world = careless_world(seed, batching, has_long_uses)

  // Leaving out a batch may put other lines at fault, so this goes on until none is.
  loop {
    faulty = world.unstocked_log_lines() + world.lines_with_no_make()
    if faulty.is_empty() { break }
    world.leave_out(faulty)
  }

  // The menu comes last, since a food that has lost all its `make` lines may be served again.
  world.leave_out(world.unstocked_menu_lines())
  if world.uses.is_empty() { world.lines.push_unique("no equipment used") }
  world
}

// Returns the additions and the discards of foods that have no `make` line.
fn World.lines_with_no_make(self) -> List<Text> {
  @batches.filter(batch => not @is_batched(batch.food)).map(batch => batch.line)
    + @discards.filter(discard => not @is_batched(discard.food)).map(discard => discard.line())
}

fn World.leave_out(edit self, lines: [Text]) {
  @lines.retain(line => not lines.has(line))
  @uses.retain(use => not lines.has(use.line()))
  @batches.retain(batch => not lines.has(batch.line))
  @discards.retain(discard => not lines.has(discard.line()))
}

fn World.add_product(edit self, food: Int, edit rng: random.Rng) {
  if rng.below(8) == 0 {
    @lines.push("product f{food}: no declaration")
    @labels.push(none)
    return
  }

  label = Label { kind: label_kinds[rng.below(3)], allergen: tracked[rng.below(3)] }
  @lines.push("product f{food}: contains nothing; {label.kind} {label.allergen}")
  @labels.push(label)
}

fn World.add_recipe(edit self, food: Int, edit rng: random.Rng) {
  (list, flows) = random_list(food, edit rng)
  line = "recipe f{food}: {list}"
  @flows.append(flows.map(flow => Flow { ..flow, line }))
  @lines.push(line)
}

fn World.add_cleaning(edit self, cleaning: Cleaning) {
  @lines.push(cleaning.line())
  @cleanings.push(cleaning)
}

fn World.add_use(edit self, may_be_long: Bool, edit rng: random.Rng) {
  foods = some_foods(edit rng)
  var use = Use { minute: rng.below(minute_count), station: stations[rng.below(2)], foods }
  if may_be_long {
    end = rng.below(minute_count)
    if end > use.minute { use.end = end }
  }

  @lines.push(use.line())
  @uses.push(use)
}

fn World.add_batches(edit self, edit rng: random.Rng) {
  for food in product_count + 1..food_count {
    if rng.below(4) == 0 { continue }
    for _ in 0..1 + rng.below(4) {
      minute = rng.below(minute_count)
      var line = "{clock(minute)} make f{food}", flows = @flows.filter(flow => flow.to == food)
      if rng.below(2) == 0 {
        (list, own) = random_list(food, edit rng)
        line.add(": {list}")
        flows = own
      }

      @batches.push(Batch { minute, food, flows, line })
      @lines.push(line)
    }

    for _ in 0..rng.below(4) {
      discard = Discard { minute: rng.below(minute_count), food }
      @discards.push(discard)
      @lines.push(discard.line())
    }
  }
}

fn World.add_additions(edit self, edit rng: random.Rng) {
  for food in 0..food_count {
    if not @is_batched(food) { continue }
    for _ in 0..rng.below(4) {
      addition = random_addition(food, edit rng)
      @lines.push(addition.line)
      @batches.push(addition)
    }
  }
}

fn random_addition(food: Int, edit rng: random.Rng) -> Batch {
  minute = rng.below(minute_count)
  (list, flows) = random_list(food, edit rng)
  Batch { minute, food, flows, line: "{clock(minute)} add to f{food}: {list}", is_addition: true }
}

fn random_list(food: Int, edit rng: random.Rng) -> (Text, List<Flow>) {
  var line = "", flows = List<Flow>(), original = 0
  for index in 0..1 + rng.below(3) {
    from = rng.below(food)
    is_substitute = index > 0 and rng.below(2) == 0
    if index > 0 {
      line.add(if is_substitute { " or " } else { ", " })
    }

    line.add("f{from}")
    if not is_substitute { original = from }
    words = if is_substitute {
      "may go into f{food} in place of f{original}"
    } else {
      "goes into f{food}"
    }

    flows.push(Flow { from, to: food, is_substitute, words })
  }

  (line, flows)
}

// Usually returns one food.
fn some_foods(edit rng: random.Rng) -> List<Int> {
  var foods: List<Int> = [rng.below(food_count)]
  while rng.below(4) == 0 { foods.push(rng.below(food_count)) }
  foods
}

fn food_names(foods: [Int]) -> Text { foods.map(food => "f{food}").join(", ") }

fn World.add_substitutes(edit self, edit rng: random.Rng) {
  to = rng.below(food_count)
  substitutes = some_foods(edit rng)
  line = "substitute for f{to}: {food_names(substitutes)}"
  words = "may be used in place of f{to}"
  for from in substitutes {
    @swaps.push(Flow { from, to, is_substitute: true, words, line })
  }

  @lines.push(line)
}

fn clock(minute: Int) -> Text { "2027-01-07 10:0{minute}" }

fn Discard.line(self) -> Text { "{clock(@minute)} discard f{@food}" }

fn Cleaning.line(self) -> Text { "{clock(@minute)} clean {@station}" }

fn Use.last(self) -> Int { @end else @minute }

fn Use.is_during(self, minute: Int) -> Bool { @minute <= minute <= @last() }

// As a step gives it.
fn Use.time(self) -> Text {
  end = @end else return "at {clock(@minute)}"
  "between {clock(@minute)} and 10:0{end}"
}

fn Use.line(self) -> Text {
  until = if @end is some(end) { " to 10:0{end}" } else { "" }
  "{clock(@minute)}{until} use {@station}: {food_names(@foods)}"
}

fn World.is_cleaned_at(self, station: Str, minute: Int) -> Bool {
  @cleanings.has(Cleaning { minute, station })
}

fn Batch.is_make_of(self, food: Int) -> Bool { @food == food and not @is_addition }

fn World.is_batched(self, food: Int) -> Bool { @batches.any(batch => batch.is_make_of(food)) }

// Returns whether the food is all gone at the end of some minute from `from` up to `to`.
fn World.is_discarded(self, food: Int, from: Int, to: Int) -> Bool {
  @discards.any(discard => {
    discard.food == food
      and from <= discard.minute < to
      and not @batches.any(batch => batch.is_make_of(food) and batch.minute == discard.minute)
  })
}

// Returns the indexes of the food's batches that are on hand. The plates are served at
// `minute_count`.
fn World.on_hand(self, food: Int, minute: Int) -> List<Int> {
  var found = List<Int>()
  for index, batch in @batches {
    if batch.food == food
        and batch.minute <= minute
        and not @is_discarded(food, batch.minute, minute) {
      found.push(index)
    }
  }

  found
}

fn World.lacks(self, food: Int, minute: Int) -> Bool {
  @is_batched(food) and @on_hand(food, minute).all(index => @batches[index].is_addition)
}

// Returns the uses, makes and additions that need a food when there's none on hand.
fn World.unstocked_log_lines(self) -> List<Text> {
  uses =
    @uses.filter(use => use.foods.any(food => @lacks(food, use.minute) or @lacks(food, use.last())))
  makes = @batches.filter(batch => {
    batch.flows.any(flow => not flow.is_substitute and @lacks(flow.from, batch.minute))
      or (batch.is_addition and @lacks(batch.food, batch.minute))
  })

  uses.map(use => use.line()) + makes.map(batch => batch.line)
}

fn World.unstocked_menu_lines(self) -> List<Text> {
  var lines = List<Text>()
  for food in 0..food_count {
    if @lacks(food, minute_count) {
      lines.append(menu_claims.map(wording => "menu f{food}: {wording}"))
    }
  }

  lines
}

fn merge(from: Sources, edit to: Sources, more: Int = 0) {
  for source, steps in from {
    to[source] = min(to.get(source) else steps + more, steps + more)
  }
}

fn carry(from: Sources, edit to: Sources) { merge(from, edit to, 1) }

// What's in each thing so far. Every batch is kept by itself.
data Day {
  foods: List<Sources>,      // each product, and each recipe as it's written
  stand_ins: List<Sources>,  // what each food's kitchen-wide substitutes bring
  batches: List<Sources>,
  residue: Map<Text, Sources>,
}

// Returns what's in all that the food's name means in this minute.
fn World.named(self, day: Day, food: Int, minute: Int) -> Sources {
  var all = day.stand_ins[food]
  on_hand = @on_hand(food, minute)
  if on_hand.is_empty() { merge(day.foods[food], edit all) }
  for index in on_hand { merge(day.batches[index], edit all) }
  all
}

// The same, when the time isn't known.
fn World.named_untimed(self, day: Day, food: Int, with_batches: Bool = true) -> Sources {
  var all = day.stand_ins[food]
  merge(day.foods[food], edit all)
  for index, batch in @batches {
    if with_batches and batch.food == food { merge(day.batches[index], edit all) }
  }

  all
}

fn World.cook(self, edit day: Day, minute: Int, with_substitutes: Bool) {
  for flow in @flows {
    if with_substitutes or not flow.is_substitute {
      carry(@named_untimed(day, flow.from), edit day.foods[flow.to])
    }
  }

  for flow in @swaps {
    if with_substitutes {
      carry(@named_untimed(day, flow.from, flow.from != flow.to), edit day.stand_ins[flow.to])
    }
  }

  for index, batch in @batches {
    for flow in batch.flows {
      if batch.minute == minute and (with_substitutes or not flow.is_substitute) {
        carry(@named(day, flow.from, minute), edit day.batches[index])
      }
    }
  }
}

// Plays one minute of a use, which has every batch that's on hand in any of its minutes.
fn World.touch(self, edit day: Day, use: Use) {
  for food in use.foods {
    for minute in use.minute..=use.last() {
      if @lacks(food, minute) { continue }
      carry(@named(day, food, minute), edit day.residue.get_or_insert(use.station, Map()))
      left = day.residue[use.station]
      if not @is_batched(food) { carry(left, edit day.foods[food]) }
      for index in @on_hand(food, minute) { carry(left, edit day.batches[index]) }
    }
  }
}

// What a path has in it. Each kind may also have what those before it do.
type PathKind = of_ingredients | with_substitute | with_contact

// Returns, for each food, all that's in it when it's served, by paths up to this kind.
fn World.carried(self, kind: PathKind) -> List<Sources> {
  var day = Day {
    foods: List.filled_by(food_count, food => Map.of_pairs([("f{food}", 0)])),
    stand_ins: List.filled(food_count, Map<Text, Int>()),
    batches: List.filled(@batches.size, Map<Text, Int>()),
    residue: Map.of(stations, station => (station, Map.of_pairs([(station, 0)]))),
  }

  // A minute's uses are played both before its cleanings and after them.
  for half in 0..2 * minute_count {
    minute = half / 2
    now = @uses.filter(use => kind == :with_contact and use.is_during(minute))
    for station, edit left in day.residue {
      if half % 2 == 1 and @is_cleaned_at(station, minute) { left = Map() }
    }

    loop {
      before = copy day
      @cook(edit day, minute, with_substitutes: kind != :of_ingredients)
      for use in now { @touch(edit day, use) }
      if before == day { break }
    }
  }

  List.filled_by(food_count, food => @named(day, food, minute_count))
}

// A label can only stand against one of the diet's two allergens.
fn allergen_at_issue(wording: Str, label: Label) -> Text {
  if wording.strip_prefix("free of ") is some(allergen) { return allergen }
  if label.allergen == "milk" { "milk" } else { "almond" }
}

// Returns what a label means for a claim to be free of `allergen`, if it counts against it.
fn meaning(label: Label, allergen: Str, is_listed: Bool, is_permitted: Bool) -> Text? {
  if label.allergen == "nuts" and allergen == "almond" { return "unknown as to almond" }
  if label.allergen != allergen and not (label.allergen == "almond" and allergen == "nuts") {
    return none
  }

  if label.kind == "unknown" { return "unknown as to {label.allergen}" }
  if not is_permitted { return "may contain {label.allergen} by contact" }
  if label.kind == "may contain" { return "may contain {label.allergen}" }
  if is_listed { return "contains {label.allergen}" }
  "contains {label.allergen} if a substitute is used"
}

// Returns a line for each verdict, and one for each source that stands against a claim.
fn World.expected(self) -> List<Text> {
  listed = @carried(:of_ingredients)
  permitted = @carried(:with_substitute)
  touched = @carried(:with_contact)
  var lines = List<Text>()
  for dish in 0..food_count {
    if @lacks(dish, minute_count) { continue }
    for wording in menu_claims {
      var reasons = List<Text>()
      for station in stations {
        if touched[dish].has(station) { reasons.push("{station} unknown") }
      }

      for food in 0..=product_count {
        name = "f{food}"
        if not touched[dish].has(name) { continue }
        if food == product_count or @labels[food] is none {
          reasons.push("{name} unknown")
        } else if @labels[food] is some(label)
            and meaning(
              label,
              allergen_at_issue(wording, label),
              listed[dish].has(name),
              permitted[dish].has(name),
            ) is some(reason) {
          reasons.push("{name} {reason}")
        }
      }

      subject = "f{dish}: {wording}"
      lines.push("{subject} is {if reasons.is_empty() { "supported" } else { "UNSUPPORTED" }}")
      for reason in reasons { lines.push("{subject}, {reason}") }
    }
  }

  lines.sorted()
}

fn report_on(text: Str) -> Text {
  var parsed = List<Record>(), mistakes = List<Mistake>(), output = List<u8>()
  records.parse("k", text, edit parsed, edit mistakes)
  if not mistakes.is_empty() { fail records.Mistakes { all: mistakes } }
  _ = write(Audit(parsed), piece => output.extend(piece))
  output.into_text() else panic("a report is text")
}

fn lines_with(report_text: Str, words: Str) -> List<Text> {
  report_text.lines().filter(line => line.contains(words)).map(line => copy line)
}

fn is_verdict(line: Str) -> Bool {
  line.starts_with("supported") or line.starts_with("UNSUPPORTED")
}

// A headline says what one path means on the plate. The path's own lines are indented further.
fn is_headline(line: Str) -> Bool { line.starts_with("  ") and not line.starts_with("    ") }

// Reads a report back into the lines that `expected` returns.
fn summary(report_text: Str) -> List<Text> {
  var lines = List<Text>(), subject = ""
  printed = report_text.lines()
  for index, line in printed {
    if is_verdict(line) {
      (verdict, rest) = line.cut(' ')
      subject = (rest else "").cut('(').0.trim()
      lines.push("{subject} is {verdict}")
    } else if is_headline(line) {
      lines.push("{subject}, {printed[index + 1].trim().cut(' ').0} {line.trim()}")
    }
  }

  lines.sorted()
}

test "every verdict, source, risk and total agrees with the model" {
  set_time_limit(120s)
  batching = each(Batching.all)
  has_long_uses = each(false, true)
  for seed in 0..1000 {
    world = random_world(u64(seed), batching, has_long_uses)
    report_text = report_on(world.lines.join("\n"))
    expected = world.expected()
    expect summary(report_text) == expected
    total = world.lines.count(line => line.starts_with("menu"))
    supported = expected.count(line => line.ends_with(" is supported"))
    expect report_text.ends_with(
      "\n{total} claims: {supported} supported, {total - supported} unsupported\n"
    )
  }
}

test "the lines that are refused are just those that name a food with none on hand" {
  set_time_limit(120s)
  batching = each(Batching.makes, Batching.additions)
  has_long_uses = each(false, true)
  for seed in 0..1000 {
    world = careless_world(u64(seed), batching, has_long_uses)
    var refused = List<Text>()
    _ = report_on(world.lines.join("\n")) catch records.Mistakes(mistakes) {
      refused = mistakes.all.map(mistake => world.lines[mistake.citation.line - 1])
    }

    expect refused.sorted() == (world.unstocked_log_lines() + world.unstocked_menu_lines()).sorted()
  }
}

// A line of the report, without its citation, and the record that it cites.
data Cited { words: Text, record: Text }

// How a path got into the food that it's in. It's `timed` if that was by a `make` or a `use`.
type Arrival = written | timed | swapped

// `minute` is the earliest by which the path can have come this far. If its last step was a long
// use, `end` is when that ends.
data Trail {
  place: Text,
  minute: Int = -1,
  end: Int? = none,
  kind: PathKind = :of_ingredients,
  arrival: Arrival = :written,
}

fn Trail.last(self) -> Int { @end else @minute }

fn Trail.kind_after(self, flow: Flow) -> PathKind {
  if flow.is_substitute and @kind == :of_ingredients { :with_substitute } else { @kind }
}

// Returns whether the food's name in this minute means what the path has got into.
fn World.is_named(self, trail: Trail, food: Int, minute: Int) -> Bool {
  if trail.place != "f{food}" or minute < trail.minute { return false }
  match trail.arrival {
    :written => @on_hand(food, minute).is_empty()
    :timed => not @is_discarded(food, trail.last(), minute)
    :swapped => true
  }
}

fn World.cited(self, printed: Str) -> Cited {
  (words, number) = printed.trim().trim_prefix("-> ").trim_suffix(")").cut_text(" (k:")
  line = (number else "").to_int() else panic("no citation in: {printed}")
  Cited { words, record: @lines[line - 1] }
}

// Returns where a printed step leads, or none unless the record that it cites allows that step now.
fn World.follow(self, trail: Trail, step: Cited) -> Trail? {
  for flow in @flows + @swaps {
    if "f{flow.from}" == trail.place and step == Cited { words: flow.words, record: flow.line } {
      kind = trail.kind_after(flow)
      arrival: Arrival = if @swaps.has(flow) { :swapped } else { :written }
      return Trail { ..trail, place: "f{flow.to}", kind, arrival }
    }
  }

  for batch in @batches {
    for flow in batch.flows {
      if @is_named(trail, flow.from, batch.minute)
          and step == Cited { words: "{flow.words} at {clock(batch.minute)}", record: batch.line } {
        kind = trail.kind_after(flow)
        return Trail { place: "f{batch.food}", minute: batch.minute, kind, arrival: :timed }
      }
    }
  }

  for use in @uses {
    if use.line() != step.record or use.last() < trail.minute { continue }
    minute = max(use.minute, trail.minute)
    for food in use.foods {
      if @is_named(trail, food, minute)
          and step.words == "may leave traces on {use.station} {use.time()}" {
        return Trail { place: use.station, minute, end: use.end, kind: :with_contact }
      }

      if trail.place == use.station and step.words == "may pass to f{food} {use.time()}" {
        for between in trail.last() + 1..minute {
          if @is_cleaned_at(use.station, between) { return none }
        }

        return Trail {
          place: "f{food}",
          minute,
          end: use.end,
          kind: :with_contact,
          arrival: :timed,
        }
      }
    }
  }

  none
}

// Checks what the report says of a path's source against the record that it cites.
fn expect_source(source: Cited) {
  (name, rest) = source.words.cut(' ')
  if (rest else "").strip_prefix("is declared: ") is some(label) {
    expect source.record == "product {name}: contains nothing; {label}"
  } else if stations.has(name) {
    expect rest == "has no earlier cleaning on record"
    expect source.record == "equipment: fryer, grill"
  } else if name == "f{product_count}" {
    expect rest == "has no declaration and no recipe" and source.record.contains(name)
  } else {
    expect rest == "has no declaration" and source.record == "product {name}: no declaration"
  }
}

// `printed` has the source's line, and then the steps. `by_kind` has what's in the dish by each
// kind of path.
fn World.expect_path(self, printed: [Str], dish: Int, by_kind: [Sources]) {
  source = @cited(printed[0])
  expect_source(source)
  name = source.words.cut(' ').0
  var trail = Trail { place: name }
  for step in printed[1..] {
    trail = @follow(trail, @cited(step)) else panic("no record allows this: {step}")
  }

  expect @is_named(trail, dish, minute_count)
  expect by_kind.find_where(sources => sources.has(name)) == Int(trail.kind)
  expect by_kind[Int(trail.kind)].get(name) == printed.size - 1
}

test "every printed path is a shortest one of its kind, and cites the records that allow it" {
  set_time_limit(120s)
  batching = each(Batching.all)
  has_long_uses = each(false, true)
  var longest = 0
  for seed in 0..3000 {
    world = random_world(u64(seed), batching, has_long_uses)
    by_kind = PathKind.all.map(kind => world.carried(kind))
    report_text = report_on(world.lines.join("\n"))
    printed = report_text.lines()
    var menu = List<Text>(), dish = 0
    for index, line in printed {
      if is_verdict(line) {
        verdict = world.cited(line.cut(' ').1 else "")
        expect verdict.record == "menu {verdict.words}"
        dish = verdict.words[1..2].to_int() else panic("a dish is f0 to f8")
        menu.push(verdict.record)
      } else if is_headline(line) {
        rest = printed[index + 1..]
        size = rest.find_where(next => not next.starts_with("    ")) else rest.size
        world.expect_path(rest[..size], dish, by_kind.map(carried => carried[dish]))
        longest = max(longest, size - 1)
      }
    }

    expect menu == world.lines.filter(line => line.starts_with("menu"))
  }

  expect longest >= 8
}

// Returns each claim with each source that stands against it.
fn found_sources(lines: [Text]) -> Set<Text> {
  reasons = summary(report_on(lines.join("\n"))).filter_map(line => {
    (subject, reason) = line.cut(',')
    "{subject}, {(try reason).trim().cut(' ').0}"
  })

  Set.of(reasons)
}

// Returns the first food that the addition needs, and that isn't on hand.
fn World.missing_for(self, addition: Batch) -> Int? {
  Batch { minute, food, flows, .. } = addition
  if not @is_batched(food) or @lacks(food, minute) { return food }
  flows.first_where(flow => not flow.is_substitute and @lacks(flow.from, minute))?.from
}

test "an addition is refused if no batch is on hand, and otherwise hides no source" {
  set_time_limit(120s)
  batching = each(Batching.all)
  var rng = random.new(1), gains = 0
  for seed in 0..500 {
    world = random_world(u64(seed), batching, true)
    before = found_sources(world.lines)
    for food in 1..food_count {
      addition = random_addition(food, edit rng)
      missing = world.missing_for(addition)
      after = found_sources(world.lines + [addition.line]) catch records.Mistakes(mistakes) {
        expect mistakes.all.map(mistake => mistake.citation.line) == [world.lines.size + 1]
        expect missing is some(name) and mistakes.all[0].message.contains("\"f{name}\"")
        continue
      }

      expect missing is none and before.difference(after).is_empty()
      if after != before { gains += 1 }
    }
  }

  expect gains >= 100 or batching == :no_batches
}

// Returns the lines with each long use written as short ones: at its start and its end, or else in
// every minute.
fn World.with_short_uses(self, is_every_minute: Bool) -> List<Text> {
  var lines = copy @lines
  for use in @uses {
    end = use.end else continue
    lines.retain(line => line != use.line())
    for minute in use.minute..=end {
      if is_every_minute or minute == use.minute or minute == end {
        lines.push(Use { ..use, minute, end: none }.line())
      }
    }
  }

  lines
}

test "a long use finds all that two uses would, and just what a use in each minute would" {
  set_time_limit(120s)
  batching = each(Batching.all)
  var gains = 0
  for seed in 0..1000 {
    world = random_world(u64(seed), batching, true)
    found = found_sources(world.lines)
    by_two = found_sources(world.with_short_uses(is_every_minute: false))
    expect by_two.difference(found).is_empty()
    if found != by_two { gains += 1 }

    // A short use would be refused in a minute with none on hand.
    has_gap = world.uses.any(use => use.foods.any(food => {
      any minute in use.minute..use.last() { world.lacks(food, minute) }
    }))

    if not has_gap {
      expect found == found_sources(world.with_short_uses(is_every_minute: true))
    }
  }

  expect gains >= 10
}

test "the cleanings that get a note are just those in some minute of a use" {
  for seed in 0..1000 {
    world = random_world(u64(seed), :no_batches, true)
    noted = report_on(world.lines.join("\n"))
      .lines()
      .filter(line => line.starts_with("note: a cleaning"))
      .map(line => world.cited(line).record)
    busy = world.cleanings.filter(cleaning => {
      world.uses.any(use => use.station == cleaning.station and use.is_during(cleaning.minute))
    })

    expect noted.sorted() == busy.map(cleaning => cleaning.line()).sorted()
  }
}

// Returns whether this is a long use of the ingredient that runs on past the batch's minute,
// with no use of the batch's food on that station from then through its end.
fn World.leaves_out(self, use: Use, ingredient: Int, batch: Batch) -> Bool {
  if not use.foods.has(ingredient) or not use.is_during(batch.minute) { return false }
  own = @uses.filter(other => other.station == use.station and other.foods.has(batch.food))
  batch.minute < use.last()
    and every minute in batch.minute..=use.last() { not own.any(other => other.is_during(minute)) }
}

test "the batches that get a note are just those that a long use of an ingredient leaves out" {
  set_time_limit(120s)
  var total = 0
  for seed in 0..2000 {
    world = random_world(u64(seed), :additions, true)
    var expected = List<Text>()
    for index, line in world.lines {
      batch = world.batches.first_where(each => each.line == line) else continue
      flow = batch.flows.first_where(each => {
        world.uses.any(use => world.leaves_out(use, each.from, batch))
      }) else continue

      expected.push(
        "note: f{batch.food} is made during a long use of f{flow.from}, "
          + "and misses what f{flow.from} picks up later (k:{index + 1})"
      )
    }

    expect lines_with(report_on(world.lines.join("\n")), " is made during ") == expected
    total += expected.size
  }

  expect total >= 500
}

test "the dishes that get a note are just those with a supported claim and no use" {
  set_time_limit(120s)
  batching = each(Batching.all)
  var total = 0
  for seed in 0..500 {
    world = random_world(u64(seed), batching, true)
    judged = world.expected()
    var expected = List<Text>(), seen = Set<Int>()
    for index, line in world.lines {
      rest = line.strip_prefix("menu f") else continue
      dish = rest[..1].to_int() else panic("a dish is f0 to f8")
      if not seen.has(dish)
          and judged.any(each => each.starts_with("f{dish}:") and each.ends_with(" is supported"))
          and not world.uses.any(use => use.foods.has(dish))
          and not world.lines.has("no equipment used") {
        expected.push("note: no use of equipment names f{dish} (k:{index + 1})")
      }

      seen.add(dish)
    }

    expect lines_with(report_on(world.lines.join("\n")), " equipment names ") == expected
    total += expected.size
  }

  expect total >= 500
}

test "every label on nested groups leaves unknown just what it doesn't answer" {
  // A name begins with the name of each group that it's in.
  names: List<Text> = ["a", "ab", "abc", "ad"]
  var labels = List<Label>()
  for allergen in names {
    kind = each("", "contains", "may contain", "unknown")
    if not kind.is_empty() { labels.push(Label { kind, allergen }) }
  }

  for claimed in names {
    printed = report_on("""
      allergens: a, ab, abc, ad
      group a: ab, ad
      group ab: abc
      product p: contains nothing{labels.map(label => "; {label.kind} {label.allergen}").join("")}
      menu p: free of {claimed}
      no equipment used
      """)

    unanswered = names.filter(name => {
      if not name.starts_with(claimed) { return false }
      if labels.first_where(label => label.allergen == name) is some(own) {
        return own.kind == "unknown"
      }

      // Only a group that's wider than the claim leaves a doubt.
      labels.any(label => label.allergen != claimed and claimed.starts_with(label.allergen))
        and not labels.any(label => label.kind == "contains" and label.allergen.starts_with(name))
    })

    unknown = printed.lines()[1].cut_text("unknown as to ").1 else ""
    expect names.filter(name => unknown.split_text(", ").has(name)) == unanswered
  }
}

test "the note on dates spans all the uses, and no cleaning" {
  times: List<Text> = [
    "0001-01-01 00:00",
    "1969-12-31 23:59",
    "1970-01-01 00:00",
    "2027-01-06 23:59",
    "2027-01-07 00:00",
    "2027-01-07 23:59",
    "9999-12-31 23:59",
  ]

  used: List<Text> = [each(times), each(times), each(times)]
  printed = report_on("""
    allergens: milk
    equipment: pot, pan
    2027-01-06 22:00 clean pot
    {used[0]} use pot: rice
    {used[1]} use pot: rice
    {used[2]} use pan: rice
    menu rice: free of milk
    """)

  dates = used.map(at => at.cut(' ').0).sorted()
  notes = printed.lines().filter(line => line.starts_with("note:"))
  if dates[0] == dates[2] {
    expect notes.is_empty()
  } else {
    expect notes == [
      "note: uses from {dates[0]} to {dates[2]} are all read with the same recipes and declarations",
    ]
  }
}

test "the note on dates spans every line that's read with a recipe, and no other" {
  times: List<Text> = ["2027-01-04 23:59", "2027-01-05 00:00", "2027-01-05 23:59"]
  var lines: List<Text> = [
    "allergens: milk",
    "equipment: pot",
    "recipe stock: rice",
    "menu rice: free of milk",
    "2027-01-01 08:00 clean pot",
  ]

  var dates = List<Text>()
  for action in ["use pot: rice", "make stock", "make stock", "make stock: rice"] {
    if each(false, true) {
      at = each(times)
      lines.push("{at} {action}")
      dates.push(at.cut(' ').0)
    }
  }

  has_makes = lines.any(line => line.contains("make"))
  if has_makes {
    lines.push("2027-01-09 22:00 discard stock")
    if each(false, true) {
      lines.push("2027-01-05 23:59 add to stock: rice")
      dates.push("2027-01-05")
    }
  }

  if not lines.any(line => line.contains("use pot")) { lines.push("no equipment used") }
  notes = report_on(lines.join("\n")).lines().filter(line => line.starts_with("note: uses"))
  if dates.min() == dates.max() {
    expect notes.is_empty()
    return
  }

  var expected = if has_makes { "note: uses and batches" } else { "note: uses" }
  expected.add(" from 2027-01-04 to 2027-01-05 are all read with the same recipes and declarations")
  if lines.any(line => line.ends_with("make stock: rice") or line.contains("add to")) {
    expected.add(", except for batches with their own ingredients")
  }

  expect notes == [expected]
}

// Returns whether each claim is supported, in the menu's order.
fn verdicts(report_text: Str) -> List<Bool> {
  report_text.lines().filter(line => is_verdict(line)).map(line => line.starts_with("supported"))
}

test "no misspelled word makes a claim look supported" {
  set_time_limit(120s)
  batching = each(Batching.all)
  has_long_uses = each(false, true)
  for seed in 0..40 {
    world = random_world(u64(seed), batching, has_long_uses)
    as_meant = verdicts(report_on(world.lines.join("\n")))
    for index, line in world.lines {
      for word in line.split_in(ascii_set(" ,:;")) {
        if word.is_empty() { continue }

        // The word is misspelled wherever it's in that line.
        var lines = copy world.lines
        lines[index] = line.replace(word, "x{word}")
        report_text = report_on(lines.join("\n")) catch _ { continue }
        for at, is_supported in verdicts(report_text) { expect as_meant[at] or not is_supported }
      }
    }
  }
}

test "damaged records are checked or refused, and never crash the program" (
  seed: u64,
  batching: Batching,
  has_long_uses: Bool,
  position: u16,
  replacement: Char?,
) {
  var chars = random_world(seed, batching, has_long_uses).lines.join("\n").char_list()
  index = Int(position) % chars.size
  if replacement is some(char) { chars[index] = char } else { chars.truncate(index) }
  _ = report_on(chars.map(char => "{char}").join("")) catch e {
    if e is records.Mistakes(mistakes) { expect not mistakes.all.is_empty() }
    return
  }
}
