// Compares the report on random kitchens with a plain model. The program searches backward from
// each plate. The model shares none of its code, and plays the day forward a minute at a time.
import random
import ./records { Mistake, Record }

const tracked: List<Text> = ["milk", "nuts", "almond"]  // Almond is in the group nuts.
const label_kinds: List<Text> = ["contains", "may contain", "unknown"]
const stations: List<Text> = ["fryer", "grill"]
const minutes = 8

// The first foods are products, then one has no record, and the rest are recipes.
const product_count = 4
const food_count = 9

data Label { kind: Text, allergen: Text }
data Flow { from: Int, to: Int, is_substitute: Bool }
data Entry { minute: Int, station: Text, food: Int? }  // A cleaning has no food.

data World {
  lines: List<Text> = [],
  labels: List<Label?> = [],  // Every product that's declared has one allergen.
  flows: List<Flow> = [],
  log: List<Entry> = [],
}

fn random_world(seed: u64) -> World {
  var rng = random.new(seed), world = World {}
  world.lines = ["allergens: milk, nuts, almond", "group nuts: almond", "equipment: fryer, grill"]
  for food in 0..product_count { world.add_product(food, edit rng) }
  for food in product_count + 1..food_count { world.add_recipe(food, edit rng) }
  for _ in 0..rng.below(3) {
    from = rng.below(food_count)
    to = rng.below(food_count)
    world.lines.push("substitute for f{to}: f{from}")
    world.flows.push(Flow { from, to, is_substitute: true })
  }

  for station in stations {
    if rng.below(4) > 0 { world.add_entry(Entry { minute: 0, station, food: none }) }
  }

  for _ in 0..rng.below(12) {
    food: Int? = if rng.below(4) == 0 { none } else { rng.below(food_count) }
    world.add_entry(Entry { minute: rng.below(minutes), station: stations[rng.below(2)], food })
  }

  for food in 0..food_count {
    for allergen in tracked { world.lines.push("menu f{food}: free of {allergen}") }
  }

  rng.shuffle(edit world.lines)
  world
}

fn World.add_product(edit self, food: Int, edit rng: random.Rng) {
  if rng.below(8) == 0 {
    @lines.push("product f{food}: no declaration")
    @labels.push(none)
    return
  }

  label = Label { kind: label_kinds[rng.below(3)], allergen: tracked[rng.below(3)] }
  @lines.push("product f{food}: contains nothing; {label.kind} {label.allergen}")
  @labels.push(label)
}

fn World.add_recipe(edit self, food: Int, edit rng: random.Rng) {
  var line = "recipe f{food}: "
  for index in 0..1 + rng.below(3) {
    from = rng.below(food)
    is_substitute = index > 0 and rng.below(2) == 0
    if index > 0 {
      line.add(if is_substitute { " or " } else { ", " })
    }

    line.add("f{from}")
    @flows.push(Flow { from, to: food, is_substitute })
  }

  @lines.push(line)
}

fn World.add_entry(edit self, entry: Entry) {
  action = match entry.food {
    some(food) => "use {entry.station}: f{food}"
    none => "clean {entry.station}"
  }

  @lines.push("2027-01-07 10:0{entry.minute} {action}")
  @log.push(entry)
}

// Returns, for each food, the names of all that's in it.
fn World.carried(self, with_substitutes: Bool, with_contact: Bool) -> List<Set<Text>> {
  var foods = List.filled_by(food_count, food => Set.of(["f{food}"]))
  var residue = Map.of(stations, station => (station, Set.of([station])))
  for minute in 0..minutes {
    now = @log.filter(entry => with_contact and entry.minute == minute)
    for station, edit left in residue {
      here = now.filter(entry => entry.station == station)
      if not here.is_empty() and here.all(entry => entry.food is none) { left = Set() }
    }

    loop {
      before = (copy foods, copy residue)
      for flow in @flows {
        if with_substitutes or not flow.is_substitute {
          foods[flow.to] = foods[flow.to].union(foods[flow.from])
        }
      }

      for entry in now {
        food = entry.food else continue
        edit left = residue.get_or_insert(entry.station, Set())
        left.add_all(foods[food])
        foods[food].add_all(left)
      }

      if before.0 == foods and before.1 == residue { break }
    }
  }

  foods
}

// Returns what a label means for a claim to be free of `allergen`, if it counts against it.
fn meaning(label: Label, allergen: Str, is_listed: Bool, is_permitted: Bool) -> Text? {
  if label.allergen == "nuts" and allergen == "almond" { return "unknown as to almond" }
  if label.allergen != allergen and not (label.allergen == "almond" and allergen == "nuts") {
    return none
  }

  if label.kind == "unknown" { return "unknown as to {label.allergen}" }
  if not is_permitted { return "may contain {label.allergen} by contact" }
  if label.kind == "may contain" { return "may contain {label.allergen}" }
  if is_listed { return "contains {label.allergen}" }
  "contains {label.allergen} if a substitute is used"
}

// Returns a line for each verdict, and one for each source that stands against a claim.
fn World.expected(self) -> List<Text> {
  listed = @carried(with_substitutes: false, with_contact: false)
  permitted = @carried(with_substitutes: true, with_contact: false)
  touched = @carried(with_substitutes: true, with_contact: true)
  var lines = List<Text>()
  for dish in 0..food_count {
    for allergen in tracked {
      var reasons = List<Text>()
      for station in stations {
        if touched[dish].has(station) { reasons.push("{station} unknown") }
      }

      for food in 0..=product_count {
        name = "f{food}"
        if not touched[dish].has(name) { continue }
        if food == product_count or @labels[food] is none {
          reasons.push("{name} unknown")
        } else if @labels[food] is some(label)
            and meaning(label, allergen, listed[dish].has(name), permitted[dish].has(name))
              is some(reason) {
          reasons.push("{name} {reason}")
        }
      }

      subject = "f{dish}: free of {allergen}"
      lines.push("{subject} is {if reasons.is_empty() { "supported" } else { "UNSUPPORTED" }}")
      for reason in reasons { lines.push("{subject}, {reason}") }
    }
  }

  lines.sorted()
}

fn report_on(text: Str) -> Text {
  var parsed = List<Record>(), mistakes = List<Mistake>(), output = List<u8>()
  records.parse("k", text, edit parsed, edit mistakes)
  if not mistakes.is_empty() { fail records.Mistakes { all: mistakes } }
  _ = write(Audit(parsed), piece => output.extend(piece))
  output.into_text() else panic("a report is text")
}

// Reads a report back into the lines that `expected` returns.
fn summary(report_text: Str) -> List<Text> {
  var lines = List<Text>(), subject = ""
  printed = report_text.lines()
  for index, line in printed {
    if line.starts_with("supported") or line.starts_with("UNSUPPORTED") {
      (verdict, rest) = line.cut(' ')
      subject = (rest else "").cut('(').0.trim()
      lines.push("{subject} is {verdict}")
    } else if line.starts_with("  ") and not line.starts_with("    ") {
      lines.push("{subject}, {printed[index + 1].trim().cut(' ').0} {line.trim()}")
    }
  }

  lines.sorted()
}

test "every verdict, source and risk agrees with the model" {
  for seed in 0..1000 {
    world = random_world(u64(seed))
    expect summary(report_on(world.lines.join("\n"))) == world.expected()
  }
}

test "damaged records are checked or refused, and never crash the program" (
  seed: u64,
  position: u16,
  replacement: Char?,
) {
  var chars = random_world(seed).lines.join("\n").char_list()
  index = Int(position) % chars.size
  if replacement is some(char) { chars[index] = char } else { chars.truncate(index) }
  _ = report_on(chars.map(char => "{char}").join("")) catch e {
    expect not e.all.is_empty()
    return
  }
}
