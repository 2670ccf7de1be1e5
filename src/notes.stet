// The notes that follow the verdicts. Each points to something in the records that's worth a second
// look, and none changes a verdict. README.md says what each of them can't catch.
import ./audit { Audit }
import ./equipment { Log }
import ./foods
import ./minutes { Minute, count_before, date_of }
import ./records { Record, Statement }
import ./stays { Whereabouts, whereabouts }

// Returns all the notes, in the report's order. `is_supported` has the verdict on each claim.
pub fn all(checked: Audit, is_supported: [Bool]) -> List<Text> {
  on_equipment(checked.logs)
    + on_discards(checked)
    + on_batches_in_long_uses(checked)
    + on_unused_dishes(checked, is_supported)
    + on_dates(checked.records)
}

// One note if no equipment is used. Otherwise each piece gets one if it isn't used, or else one for
// each cleaning that doesn't count.
fn on_equipment(logs: [Log]) -> List<Text> {
  if logs.all(log => log.uses.is_empty()) {
    return ["no use of equipment is recorded, so no contact was traced"]
  }

  logs.flat_map(log => on_log(log))
}

fn on_log(log: Log) -> List<Text> {
  if log.uses.is_empty() { return ["no use of {log.name} is recorded ({log.citation})"] }
  starts = log.uses.map(use => use.during.start).sorted()
  ends = log.uses.map(use => use.during.end).sorted()

  // The equipment is in use in a minute if more uses have started by then than ended before it.
  log.cleanings
    .filter(cleaning => count_before(starts, cleaning.at + 1) > count_before(ends, cleaning.at))
    .map(
      cleaning => "a cleaning of {log.name} doesn't count, as it's in the same minute as a use ({cleaning.citation})"
    )
}

// A note for each discard that doesn't count, in the order written.
fn on_discards(checked: Audit) -> List<Text> {
  checked.records.flat_map(record => {
    :discard(at, names) = record.statement else return List<Text>()
    names
      .map(name => checked.foods.of(name))
      .filter(food => not checked.batches.counts_discard(food, at))
      .map(
        food => "a discard of {checked.foods.name_of(food)} doesn't count, as it's in the same minute as a make ({record.citation})"
      )
  })
}

// A note for each `make` or addition during a long use of an ingredient that goes on without it, in
// the order written. The batch takes in nothing that its ingredients pick up later, and the records
// can't show whether it was in the equipment with them.
fn on_batches_in_long_uses(checked: Audit) -> List<Text> {
  places = checked.foods
  by_food = whereabouts(checked.logs, places.all.size)
  checked.records.filter_map(record => {
    :intake(intake) = record.statement else return none
    food = places.of(intake.food)
    ingredient = try foods.names_in(checked.cookbook.ingredients(intake))
      .map(each => places.of(each))
      .first_where(each => goes_on_without(by_food[each], by_food[food], intake.at))
    used = places.name_of(ingredient)
    "{places.name_of(food)} is made during a long use of {used}, "
      + "and misses what {used} picks up later ({record.citation})"
  })
}

// Returns whether a long use of the ingredient covers the minute `made` and ends later, with no use
// of the food in that equipment from then through its end.
fn goes_on_without(ingredient: Whereabouts, food: Whereabouts, made: Minute) -> Bool {
  ingredient.any((station, uses) => {
    // What excuses the use that ends first excuses the others too.
    end = uses.first_end(start_by: made, end_from: made + 1) else return false
    own = food.get(station) else return true
    own.first_end(start_by: end, end_from: made) is none
  })
}

// A note for each dish that has a supported claim and that no use names, since a forgotten `use`
// looks like no contact. It cites the dish's first `menu` line, and they're in that order.
fn on_unused_dishes(checked: Audit, is_supported: [Bool]) -> List<Text> {
  used = Set.of(checked.logs.flat_map(log => log.uses.flat_map(use => use.foods)))

  // With `no equipment used`, one note already speaks for every dish.
  if used.is_empty() { return [] }

  var to_note = Set<Size>()
  for index, each in checked.claims {
    dish = checked.foods.of(each.dish)
    if is_supported[index] and not used.has(dish) { to_note.add(dish) }
  }

  var notes = List<Text>()
  for each in checked.claims {
    dish = checked.foods.of(each.dish)
    if to_note.swap_remove(dish) {
      notes.push("no use of equipment names {checked.foods.name_of(dish)} ({each.citation})")
    }
  }

  notes
}

// One note if the uses and batches have more than one date, since the records can't show that a
// recipe changed from one day to the next.
fn on_dates(records: [Record]) -> List<Text> {
  times = records.flat_map(record => cooking_times(record.statement))
  earliest = date_of(times.min() else return [])
  latest = date_of(times.max() else return [])
  if earliest == latest { return [] }

  has_batches = records.any(record => record.statement is :intake(_))
  has_lists = records.any(record => record.statement is :intake(each) and each.list is not none)
  subject = if has_batches { "uses and batches" } else { "uses" }
  exception = if has_lists { ", except for batches with their own ingredients" } else { "" }
  [
    "{subject} from {earliest} to {latest} are all read with the same recipes and declarations{exception}",
  ]
}

// A cleaning or a discard means the same whatever the recipes are.
fn cooking_times(statement: Statement) -> List<Minute> {
  match statement {
    :use(during, _, _) => [during.start, during.end]
    :intake(intake) => [intake.at]
    else => []
  }
}
