// Compares the verdicts on random kitchens with the model's, and with those on the same kitchens
// logged another way.
import random
import ../records
import ./generator { Batching, careless_world, random_addition, random_world }
import ./model
import ./reports { found_sources, report_on, summary }
import ./worlds { Batch, Use, World, food_count }

test "every verdict, source, risk and total agrees with the model" {
  set_time_limit(120s)
  batching = each(Batching.all)
  has_long_uses = each(false, true)
  for seed in 0..1000 {
    world = random_world(u64(seed), batching, has_long_uses)
    report_text = report_on(world.lines.join("\n"))
    expected = model.expected(world)
    expect summary(report_text) == expected
    total = world.lines.count(line => line.starts_with("menu"))
    supported = expected.count(line => line.ends_with(" is supported"))
    expect report_text.ends_with(
      "\n{total} claims: {supported} supported, {total - supported} unsupported\n"
    )
  }
}

test "the lines that are refused are just those that name a food with none on hand" {
  set_time_limit(120s)
  batching = each(Batching.makes, Batching.additions)
  has_long_uses = each(false, true)
  for seed in 0..1000 {
    world = careless_world(u64(seed), batching, has_long_uses)
    var refused = List<Text>()
    _ = report_on(world.lines.join("\n")) catch records.Mistakes(mistakes) {
      refused = mistakes.all.map(mistake => world.lines[mistake.citation.line - 1])
    }

    expect refused.sorted() == (world.unstocked_log_lines() + world.unstocked_menu_lines()).sorted()
  }
}

// Returns the first food that the addition needs, and that isn't on hand.
fn World.missing_for(self, addition: Batch) -> Int? {
  Batch { minute, food, flows, .. } = addition
  if not @is_batched(food) or @lacks(food, minute) { return food }
  flows.first_where(flow => not flow.is_substitute and @lacks(flow.from, minute))?.from
}

test "an addition is refused if no batch is on hand, and otherwise hides no source" {
  set_time_limit(120s)
  batching = each(Batching.all)
  var rng = random.new(1), gains = 0
  for seed in 0..500 {
    world = random_world(u64(seed), batching, true)
    before = found_sources(world.lines)
    for food in 1..food_count {
      addition = random_addition(food, edit rng)
      missing = world.missing_for(addition)
      after = found_sources(world.lines + [addition.line]) catch records.Mistakes(mistakes) {
        expect mistakes.all.map(mistake => mistake.citation.line) == [world.lines.size + 1]
        expect missing is some(name) and mistakes.all[0].message.contains("\"f{name}\"")
        continue
      }

      expect missing is none and before.difference(after).is_empty()
      if after != before { gains += 1 }
    }
  }

  expect gains >= 100 or batching == :no_batches
}

// Returns the lines with each long use written as short ones: at its start and its end, or else in
// every minute.
fn World.with_short_uses(self, is_every_minute: Bool) -> List<Text> {
  var lines = copy @lines
  for use in @uses {
    end = use.end else continue
    lines.retain(line => line != use.line())
    for minute in use.minute..=end {
      if is_every_minute or minute == use.minute or minute == end {
        lines.push(Use { ..use, minute, end: none }.line())
      }
    }
  }

  lines
}

test "a long use finds all that two uses would, and just what a use in each minute would" {
  set_time_limit(120s)
  batching = each(Batching.all)
  var gains = 0
  for seed in 0..1000 {
    world = random_world(u64(seed), batching, true)
    found = found_sources(world.lines)
    by_two = found_sources(world.with_short_uses(is_every_minute: false))
    expect by_two.difference(found).is_empty()
    if found != by_two { gains += 1 }

    // A short use would be refused in a minute with none on hand.
    has_gap = world.uses.any(use => use.foods.any(food => {
      any minute in use.minute..use.last() { world.lacks(food, minute) }
    }))

    if not has_gap {
      expect found == found_sources(world.with_short_uses(is_every_minute: true))
    }
  }

  expect gains >= 10
}
