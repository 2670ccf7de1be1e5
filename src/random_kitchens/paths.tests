// Follows each printed path step by step, through the records that it cites.
import ./generator { Batching, random_world }
import ./model { PathKind, Sources, carried }
import ./reports { Cited, cited, is_headline, is_verdict, report_on }
import ./worlds { Flow, World, clock, minute_count, product_count, stations }

// How a path got into the food that it's in. It's `timed` if that was by a `make` or a `use`.
type Arrival = written | timed | swapped

// `minute` is the earliest by which the path can have come this far. If its last step was a long
// use, `end` is when that ends.
data Trail {
  place: Text,
  minute: Int = -1,
  end: Int? = none,
  kind: PathKind = :of_ingredients,
  arrival: Arrival = :written,
}

fn Trail.last(self) -> Int { @end else @minute }

fn Trail.kind_after(self, flow: Flow) -> PathKind {
  if flow.is_substitute and @kind == :of_ingredients { :with_substitute } else { @kind }
}

// Returns whether the food's name in this minute means what the path has got into.
fn World.is_named(self, trail: Trail, food: Int, minute: Int) -> Bool {
  if trail.place != "f{food}" or minute < trail.minute { return false }
  match trail.arrival {
    :written => @on_hand(food, minute).is_empty()
    :timed => not @is_discarded(food, trail.last(), minute)
    :swapped => true
  }
}

// Returns where a printed step leads, or none unless the record that it cites allows that step now.
fn World.follow(self, trail: Trail, step: Cited) -> Trail? {
  for flow in @flows + @swaps {
    if "f{flow.from}" == trail.place and step == Cited { words: flow.words, record: flow.line } {
      kind = trail.kind_after(flow)
      arrival: Arrival = if @swaps.has(flow) { :swapped } else { :written }
      return Trail { ..trail, place: "f{flow.to}", kind, arrival }
    }
  }

  for batch in @batches {
    for flow in batch.flows {
      if @is_named(trail, flow.from, batch.minute)
          and step == Cited { words: "{flow.words} at {clock(batch.minute)}", record: batch.line } {
        kind = trail.kind_after(flow)
        return Trail { place: "f{batch.food}", minute: batch.minute, kind, arrival: :timed }
      }
    }
  }

  for use in @uses {
    if use.line() != step.record or use.last() < trail.minute { continue }
    minute = max(use.minute, trail.minute)
    for food in use.foods {
      if @is_named(trail, food, minute)
          and step.words == "may leave traces on {use.station} {use.time()}" {
        return Trail { place: use.station, minute, end: use.end, kind: :with_contact }
      }

      if trail.place == use.station and step.words == "may pass to f{food} {use.time()}" {
        for between in trail.last() + 1..minute {
          if @is_cleaned_at(use.station, between) { return none }
        }

        return Trail {
          place: "f{food}",
          minute,
          end: use.end,
          kind: :with_contact,
          arrival: :timed,
        }
      }
    }
  }

  none
}

// Checks what the report says of a path's source against the record that it cites.
fn expect_source(source: Cited) {
  (name, rest) = source.words.cut(' ')
  if (rest else "").strip_prefix("is declared: ") is some(label) {
    expect source.record == "product {name}: contains nothing; {label}"
  } else if stations.has(name) {
    expect rest == "has no earlier cleaning on record"
    expect source.record == "equipment: fryer, grill"
  } else if name == "f{product_count}" {
    expect rest == "has no declaration and no recipe" and source.record.contains(name)
  } else {
    expect rest == "has no declaration" and source.record == "product {name}: no declaration"
  }
}

// `printed` has the source's line, and then the steps. `by_kind` has what's in the dish by each
// kind of path.
fn World.expect_path(self, printed: [Str], dish: Int, by_kind: [Sources]) {
  source = cited(@lines, printed[0])
  expect_source(source)
  name = source.words.cut(' ').0
  var trail = Trail { place: name }
  for step in printed[1..] {
    trail = @follow(trail, cited(@lines, step)) else panic("no record allows this: {step}")
  }

  expect @is_named(trail, dish, minute_count)
  expect by_kind.find_where(sources => sources.has(name)) == Int(trail.kind)
  expect by_kind[Int(trail.kind)].get(name) == printed.size - 1
}

test "every printed path is a shortest one of its kind, and cites the records that allow it" {
  set_time_limit(120s)
  batching = each(Batching.all)
  has_long_uses = each(false, true)
  var longest = 0
  for seed in 0..3000 {
    world = random_world(u64(seed), batching, has_long_uses)
    by_kind = PathKind.all.map(kind => carried(world, kind))
    report_text = report_on(world.lines.join("\n"))
    printed = report_text.lines()
    var menu = List<Text>(), dish = 0
    for index, line in printed {
      if is_verdict(line) {
        verdict = cited(world.lines, line.cut(' ').1 else "")
        expect verdict.record == "menu {verdict.words}"
        dish = verdict.words[1..2].to_int() else panic("a dish is f0 to f8")
        menu.push(verdict.record)
      } else if is_headline(line) {
        rest = printed[index + 1..]
        size = rest.find_where(next => not next.starts_with("    ")) else rest.size
        world.expect_path(rest[..size], dish, by_kind.map(carried => carried[dish]))
        longest = max(longest, size - 1)
      }
    }

    expect menu == world.lines.filter(line => line.starts_with("menu"))
  }

  expect longest >= 8
}
