// Refuses the lines that don't fit the batches: those that name the wrong kind of food, and those
// that need a food when none of it is on hand.
import ./batches { Batches }
import ./citations { Citation }
import ./minutes { Minute, Period, serving_time }
import ./on_hand { has_any_on_hand, has_batches, is_available, is_made }
import ./places { Places, is_recipe }
import ./recipes { Cookbook, is_in_batch }
import ./records { Ingredient, Intake, Mistake, Mistakes, Name, Record, Statement }

// A `make` is of a food that has a `recipe` line, and an addition is to one that has a `make` line.
pub spec fn names_its_batch(records: [Record], places: Places, statement: Statement) -> Bool {
  :intake(intake) = statement else return true
  match intake.kind {
    :make => is_recipe(places, intake.food.key)
    :addition => has_batches(records, intake.food.key)
  }
}

spec fn has_ingredients(records: [Record], intake: Intake) -> Bool {
  every each: Ingredient {
    if is_in_batch(records, intake, each) { is_available(records, each.name.key, intake.at) }
  }
}

// No food that the statement needs has batches without one on hand, and an addition has a batch to
// go into.
pub spec fn is_supplied(records: [Record], statement: Statement) -> Bool {
  match statement {
    :use(during, _, names) => every name in names {
      is_available(records, name.key, during.start) and is_available(records, name.key, during.end)
    }
    :intake(intake) => has_ingredients(records, intake)
      and if intake.kind == :addition { has_any_on_hand(records, intake.food.key, intake.at) }
    :menu(dish, _) => is_available(records, dish.key, serving_time)
    else => true
  }
}

// If the food of a `make`, an addition or a discard were misspelled and passed over, the real food
// would miss that line.
pub fn check_names(records: [Record], places: Places) {
  claim if succeeds {
    every record in records { names_its_batch(records, places, record.statement) }
  }

  made = made_foods(records)
  var mistakes = Mistakes {}
  for done, record in records {
    invariant if mistakes.is_empty() {
      every earlier in records[..done] { names_its_batch(records, places, earlier.statement) }
    }

    mistakes.collect(() => check_names_in(record, places, made))
  }

  mistakes.fail_if_any()
}

// Returns the keys of the foods that have a `make` line.
fn made_foods(records: [Record]) -> Set<Text> {
  claim every food in result { has_batches(records, food) }

  var made = Set<Text>()
  for record in records {
    :intake(Intake { kind: :make, at, food, .. }) = record.statement else continue
    prove is_made(records, food.key, at)
    made.add(food.key)
  }

  made
}

fn check_names_in(record: Record, places: Places, made: Set<Text>) {
  claim if succeeds and record.statement is :intake(intake) {
    if intake.kind == :make {
      is_recipe(places, intake.food.key)
    } else {
      made.has(intake.food.key)
    }
  }

  citation = record.citation
  match record.statement {
    :intake(intake) => match intake.kind {
      :make => check_has_recipe(intake.food, citation, places)
      :addition => check_made(intake.food, citation, made)
    }
    :discard(_, names) => for name in names { check_made(name, citation, made) }
    else => {}
  }
}

fn check_has_recipe(name: Name, citation: Citation, places: Places) {
  if not places.has_recipe(name) {
    fail Mistake { citation, message: "\"{name.text}\" has no `recipe` line" }
  }
}

fn check_made(name: Name, citation: Citation, made: Set<Text>) {
  if not made.has(name.key) {
    fail Mistake { citation, message: "\"{name.text}\" has no `make` line" }
  }
}

// A line that names a food when there's none of it shows that a `make` is missing or mistimed, and
// nothing says what was in that batch.
pub fn check_on_hand(records: [Record], places: Places, batches: Batches, cookbook: Cookbook) {
  proved require batches.agrees_with(records, places) and cookbook.records == records
  proved require every record in records { names_its_batch(records, places, record.statement) }

  claim succeeds == every record in records { is_supplied(records, record.statement) }

  var mistakes = Mistakes {}
  for done, record in records {
    invariant mistakes.is_empty()
      == every earlier in records[..done] { is_supplied(records, earlier.statement) }

    mistakes.collect(() => check_line(record, places, batches, cookbook))
  }

  mistakes.fail_if_any()
}

fn check_line(record: Record, places: Places, batches: Batches, cookbook: Cookbook) {
  claim if batches.agrees_with(cookbook.records, places)
      and names_its_batch(cookbook.records, places, record.statement) {
    succeeds == is_supplied(cookbook.records, record.statement)
  }

  citation = record.citation
  match record.statement {
    :use(during, _, names) => for name in names {
      check_use(name, during, citation, places, batches)
    }
    :intake(intake) => check_intake(intake, citation, places, batches, cookbook)
    :menu(dish, _) =>
      check_food(dish, serving_time, "left after the whole log", citation, places, batches)
    else => {}
  }
}

fn check_intake(
  intake: Intake,
  citation: Citation,
  places: Places,
  batches: Batches,
  cookbook: Cookbook,
) {
  claim if batches.agrees_with(cookbook.records, places) {
    succeeds
      == (has_ingredients(cookbook.records, intake)
        and if intake.kind == :addition {
          is_available(cookbook.records, intake.food.key, intake.at)
        })
  }

  when = "on hand in that minute"
  if intake.kind == :addition {
    check_food(intake.food, intake.at, when, citation, places, batches)
  }

  for each in cookbook.ingredients(intake) {
    check_food(each.name, intake.at, when, citation, places, batches)
  }
}

fn check_use(name: Name, during: Period, citation: Citation, places: Places, batches: Batches) {
  claim every records: List<Record> {
    if batches.agrees_with(records, places) {
      succeeds
        == (is_available(records, name.key, during.start)
          and is_available(records, name.key, during.end))
    }
  }

  if during.start == during.end {
    check_food(name, during.start, "on hand in that minute", citation, places, batches)
  } else {
    check_food(name, during.start, "on hand when the use starts", citation, places, batches)
    check_food(name, during.end, "on hand when the use ends", citation, places, batches)
  }
}

fn check_food(
  name: Name,
  at: Minute,
  when: Str,
  citation: Citation,
  places: Places,
  batches: Batches,
) {
  claim every records: List<Record> {
    if batches.agrees_with(records, places) { succeeds == is_available(records, name.key, at) }
  }

  if batches.lacks(places, name, at) {
    fail Mistake { citation, message: "no batch of \"{name.text}\" is {when}" }
  }
}
