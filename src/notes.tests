// Tests the order of the notes, and then each kind in that order.
import server/scenarios
import ./main { check, check_alone, supported, unsupported, with_tool }
import ./random_kitchens/generator { Batching, random_world }
import ./random_kitchens/model
import ./random_kitchens/reports { cited, lines_with, report_on }
import ./random_kitchens/worlds { Batch, Use, World }

test "every kind of note comes in its order" with scenarios {
  with_tool(() => {
    expect check_alone("""
      allergens: milk
      product rice: contains nothing
      product oil: contains nothing
      recipe Soup: oil
      equipment: pot, wok
      menu soup: free of milk
      2027-01-07 10:00 add to soup: rice
      2027-01-06 20:00 make soup
      2027-01-06 20:00 discard soup
      2027-01-07 08:00 clean pot
      2027-01-07 09:00 to 12:00 use pot: rice
      2027-01-07 11:00 clean pot
      """)
      == supported("""
        supported   soup: free of milk (k:6)
        note: a cleaning of pot doesn't count, as it's in the same minute as a use (k:12)
        note: no use of wok is recorded (k:5)
        note: a discard of Soup doesn't count, as it's in the same minute as a make (k:9)
        note: Soup is made during a long use of rice, and misses what rice picks up later (k:7)
        note: no use of equipment names Soup (k:6)
        note: uses and batches from 2027-01-06 to 2027-01-07 are all read with the same recipes and declarations, except for batches with their own ingredients
        1 claim: 1 supported, 0 unsupported
        """)
  })
}

test "notes on discards are in the order written, between those on equipment and on dates"
    with scenarios {
  with_tool(() => {
    expect check("""
      recipe Stock: potato
      recipe soup: potato
      equipment: pot, wok
      2027-01-07 09:00 discard soup, stock
      2027-01-06 09:00 discard stock, soup
      2027-01-06 09:00 make stock
      2027-01-07 09:00 make stock
      2027-01-07 09:00 make soup
      2027-01-04 08:00 clean pot
      2027-01-04 09:00 use pot: potato
      2027-01-05 09:00 use pot: potato
      menu soup: free of milk
      """)
      == supported("""
        supported   soup: free of milk (k:12)
        note: no use of wok is recorded (k:3)
        note: a discard of soup doesn't count, as it's in the same minute as a make (k:4)
        note: a discard of Stock doesn't count, as it's in the same minute as a make (k:4)
        note: a discard of Stock doesn't count, as it's in the same minute as a make (k:5)
        note: no use of equipment names soup (k:12)
        note: uses and batches from 2027-01-04 to 2027-01-07 are all read with the same recipes and declarations
        1 claim: 1 supported, 0 unsupported
        """)
  })
}

test "notes on batches and then on dishes come between those on discards and on dates"
    with scenarios {
  with_tool(() => {
    expect check("""
      menu soup: free of milk
      menu stock: free of milk
      recipe Stock: potato
      recipe soup: margarine
      equipment: pot
      2027-01-07 05:59 add to soup: margarine or POTATO
      2027-01-06 22:00 make stock
      2027-01-06 22:00 make soup
      2027-01-06 22:00 discard soup
      2027-01-06 21:00 clean pot
      2027-01-06 22:00 to 2027-01-07 06:00 use pot: potato
      """)
      == supported("""
        supported   soup: free of milk (k:1)
        supported   stock: free of milk (k:2)
        note: a discard of soup doesn't count, as it's in the same minute as a make (k:9)
        note: soup is made during a long use of potato, and misses what potato picks up later (k:6)
        note: Stock is made during a long use of potato, and misses what potato picks up later (k:7)
        note: no use of equipment names soup (k:1)
        note: no use of equipment names Stock (k:2)
        note: uses and batches from 2027-01-06 to 2027-01-07 are all read with the same recipes and declarations, except for batches with their own ingredients
        2 claims: 2 supported, 0 unsupported
        """)
  })
}

test "a cleaning in any minute of a long use doesn't count, and gets a note" with scenarios {
  with_tool(() => {
    expect check("""
      equipment: pan
      2027-01-07 08:00 clean pan
      2027-01-07 09:59 use pan: butter
      2027-01-07 10:00 to 11:00 use pan: margarine
      2027-01-07 10:30 clean pan
      2027-01-07 11:00 clean pan
      2027-01-07 12:00 use pan: potato
      2027-01-07 12:01 clean pan
      menu potato: free of milk
      """)
      == unsupported("""
        UNSUPPORTED potato: free of milk (k:9)
          may contain milk by contact
            butter is declared: contains milk (pantry:2)
            -> may leave traces on pan at 2027-01-07 09:59 (k:3)
            -> may pass to margarine between 2027-01-07 10:00 and 11:00 (k:4)
            -> may leave traces on pan between 2027-01-07 10:00 and 11:00 (k:4)
            -> may pass to potato at 2027-01-07 12:00 (k:7)

        note: a cleaning of pan doesn't count, as it's in the same minute as a use (k:5)
        note: a cleaning of pan doesn't count, as it's in the same minute as a use (k:6)
        1 claim: 0 supported, 1 unsupported
        """)
  })
}

test "the cleanings that get a note are just those in some minute of a use" {
  for seed in 0..1000 {
    world = random_world(u64(seed), :no_batches, true)
    noted = report_on(world.lines.join("\n"))
      .lines()
      .filter(line => line.starts_with("note: a cleaning"))
      .map(line => cited(world.lines, line).record)
    busy = world.cleanings.filter(cleaning => {
      world.uses.any(use => use.station == cleaning.station and use.is_during(cleaning.minute))
    })

    expect noted.sorted() == busy.map(cleaning => cleaning.line()).sorted()
  }
}

test "a discard in the minute of a make doesn't count, and gets a note" with scenarios {
  with_tool(() => {
    expect check_alone("""
      allergens: milk
      product butter: contains milk
      product carrot: contains nothing
      recipe stock: carrot
      recipe glaze: carrot
      no equipment used
      2027-01-06 09:00 make stock: butter
      2027-01-06 09:00 make glaze: butter
      2027-01-07 09:00 discard glaze, stock
      2027-01-07 09:00 make stock
      2027-01-07 09:01 make glaze
      2027-01-07 09:30 make glaze: mirin
      menu stock: free of milk
      menu glaze: free of milk
      """)
      == unsupported("""
        UNSUPPORTED stock: free of milk (k:13)
          contains milk
            butter is declared: contains milk (k:2)
            -> goes into stock at 2027-01-06 09:00 (k:7)

        UNSUPPORTED glaze: free of milk (k:14)
          unknown
            mirin has no declaration and no recipe (k:12)
            -> goes into glaze at 2027-01-07 09:30 (k:12)

        note: no use of equipment is recorded, so no contact was traced
        note: a discard of stock doesn't count, as it's in the same minute as a make (k:9)
        note: uses and batches from 2027-01-06 to 2027-01-07 are all read with the same recipes and declarations, except for batches with their own ingredients
        2 claims: 0 supported, 2 unsupported
        """)
  })
}

test "a batch that's made during a long use of its ingredient gets a note" with scenarios {
  with_tool(() => {
    expect check_alone("""
      allergens: milk
      product butter: contains milk
      product rice: contains nothing
      product oil: contains nothing
      recipe stock: rice
      equipment: pot
      2027-01-07 08:00 clean pot
      2027-01-07 09:00 make stock
      2027-01-07 09:00 to 12:00 use pot: rice
      2027-01-07 10:00 use pot: butter
      recipe salad: oil
      2027-01-07 09:30 make salad: oil or rice
      recipe congee: rice
      2027-01-07 09:30 make congee
      2027-01-07 11:00 use pot: congee
      recipe cake: rice
      2027-01-07 12:00 make cake
      2027-01-07 12:00 discard cake
      menu stock: free of milk
      """)
      == supported("""
        supported   stock: free of milk (k:19)
        note: a discard of cake doesn't count, as it's in the same minute as a make (k:18)
        note: stock is made during a long use of rice, and misses what rice picks up later (k:8)
        note: salad is made during a long use of rice, and misses what rice picks up later (k:12)
        note: no use of equipment names stock (k:19)
        1 claim: 1 supported, 0 unsupported
        """)
  })
}

// Returns whether this is a long use of the ingredient that runs on past the batch's minute,
// with no use of the batch's food on that station from then through its end.
fn World.leaves_out(self, use: Use, ingredient: Int, batch: Batch) -> Bool {
  if not use.foods.has(ingredient) or not use.is_during(batch.minute) { return false }
  own = @uses.filter(other => other.station == use.station and other.foods.has(batch.food))
  batch.minute < use.last()
    and every minute in batch.minute..=use.last() { not own.any(other => other.is_during(minute)) }
}

test "the batches that get a note are just those that a long use of an ingredient leaves out" {
  set_time_limit(120s)
  var total = 0
  for seed in 0..2000 {
    world = random_world(u64(seed), :additions, true)
    var expected = List<Text>()
    for index, line in world.lines {
      batch = world.batches.first_where(each => each.line == line) else continue
      flow = batch.flows.first_where(each => {
        world.uses.any(use => world.leaves_out(use, each.from, batch))
      }) else continue

      expected.push(
        "note: f{batch.food} is made during a long use of f{flow.from}, "
          + "and misses what f{flow.from} picks up later (k:{index + 1})"
      )
    }

    expect lines_with(report_on(world.lines.join("\n")), " is made during ") == expected
    total += expected.size
  }

  expect total >= 500
}

test "a supported dish that no use names gets a note" with scenarios {
  with_tool(() => {
    expect check_alone("""
      allergens: milk, egg
      product butter: contains milk
      product rice: contains nothing
      product cream: contains milk
      equipment: pot
      2027-01-07 08:00 clean pot
      2027-01-07 09:00 use pot: butter
      menu rice: free of milk
      menu cream: free of milk
      menu butter: free of egg
      menu ghee: free of egg
      menu rice: free of egg
      recipe ghee: butter
      """)
      == unsupported("""
        supported   rice: free of milk (k:8)
        UNSUPPORTED cream: free of milk (k:9)
          contains milk
            cream is declared: contains milk (k:4)

        supported   butter: free of egg (k:10)
        supported   ghee: free of egg (k:11)
        supported   rice: free of egg (k:12)
        note: no use of equipment names rice (k:8)
        note: no use of equipment names ghee (k:11)
        5 claims: 4 supported, 1 unsupported
        """)
  })
}

test "the dishes that get a note are just those with a supported claim and no use" {
  set_time_limit(120s)
  batching = each(Batching.all)
  var total = 0
  for seed in 0..500 {
    world = random_world(u64(seed), batching, true)
    judged = model.expected(world)
    var expected = List<Text>(), seen = Set<Int>()
    for index, line in world.lines {
      rest = line.strip_prefix("menu f") else continue
      dish = rest[..1].to_int() else panic("a dish is f0 to f8")
      if not seen.has(dish)
          and judged.any(each => each.starts_with("f{dish}:") and each.ends_with(" is supported"))
          and not world.uses.any(use => use.foods.has(dish))
          and not world.lines.has("no equipment used") {
        expected.push("note: no use of equipment names f{dish} (k:{index + 1})")
      }

      seen.add(dish)
    }

    expect lines_with(report_on(world.lines.join("\n")), " equipment names ") == expected
    total += expected.size
  }

  expect total >= 500
}

test "uses on several dates get a last note, and the verdicts stay" with scenarios {
  with_tool(() => {
    expect check("""
      recipe stock: potato
      equipment: pot, pan, wok
      2027-01-07 09:00 use pot: potato
      2027-01-04 20:00 clean pot
      2027-01-04 20:00 clean pan
      2027-01-05 15:00 use pan: margarine
      2027-01-06 15:00 use pot: stock
      2027-01-08 06:00 clean pot
      menu potato: free of milk
      """)
      == supported("""
        supported   potato: free of milk (k:9)
        note: no use of wok is recorded (k:2)
        note: uses from 2027-01-05 to 2027-01-07 are all read with the same recipes and declarations
        1 claim: 1 supported, 0 unsupported
        """)
  })
}

test "a batch that's older than every use gets the note on dates" with scenarios {
  with_tool(() => {
    expect check_alone("""
      allergens: milk
      product rice: contains nothing
      recipe stock: rice
      equipment: pot
      2027-01-04 09:00 make stock
      2027-01-07 08:00 clean pot
      2027-01-07 09:00 use pot: stock
      menu stock: free of milk
      """)
      == supported("""
        supported   stock: free of milk (k:8)
        note: uses and batches from 2027-01-04 to 2027-01-07 are all read with the same recipes and declarations
        1 claim: 1 supported, 0 unsupported
        """)
  })
}

test "the note on dates spans all the uses, and no cleaning" {
  times: List<Text> = [
    "0001-01-01 00:00",
    "1969-12-31 23:59",
    "1970-01-01 00:00",
    "2027-01-06 23:59",
    "2027-01-07 00:00",
    "2027-01-07 23:59",
    "9999-12-31 23:59",
  ]

  used: List<Text> = [each(times), each(times), each(times)]
  printed = report_on("""
    allergens: milk
    equipment: pot, pan
    2027-01-06 22:00 clean pot
    {used[0]} use pot: rice
    {used[1]} use pot: rice
    {used[2]} use pan: rice
    menu rice: free of milk
    """)

  dates = used.map(at => at.cut(' ').0).sorted()
  notes = printed.lines().filter(line => line.starts_with("note:"))
  if dates[0] == dates[2] {
    expect notes.is_empty()
  } else {
    expect notes == [
      "note: uses from {dates[0]} to {dates[2]} are all read with the same recipes and declarations",
    ]
  }
}

test "the note on dates spans every line that's read with a recipe, and no other" {
  times: List<Text> = ["2027-01-04 23:59", "2027-01-05 00:00", "2027-01-05 23:59"]
  var lines: List<Text> = [
    "allergens: milk",
    "equipment: pot",
    "recipe stock: rice",
    "menu rice: free of milk",
    "2027-01-01 08:00 clean pot",
  ]

  var dates = List<Text>()
  for action in ["use pot: rice", "make stock", "make stock", "make stock: rice"] {
    if each(false, true) {
      at = each(times)
      lines.push("{at} {action}")
      dates.push(at.cut(' ').0)
    }
  }

  has_makes = lines.any(line => line.contains("make"))
  if has_makes {
    lines.push("2027-01-09 22:00 discard stock")
    if each(false, true) {
      lines.push("2027-01-05 23:59 add to stock: rice")
      dates.push("2027-01-05")
    }
  }

  if not lines.any(line => line.contains("use pot")) { lines.push("no equipment used") }
  notes = report_on(lines.join("\n")).lines().filter(line => line.starts_with("note: uses"))
  if dates.min() == dates.max() {
    expect notes.is_empty()
    return
  }

  var expected = if has_makes { "note: uses and batches" } else { "note: uses" }
  expected.add(" from 2027-01-04 to 2027-01-05 are all read with the same recipes and declarations")
  if lines.any(line => line.ends_with("make stock: rice") or line.contains("add to")) {
    expected.add(", except for batches with their own ingredients")
  }

  expect notes == [expected]
}
