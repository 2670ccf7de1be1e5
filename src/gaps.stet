// Warns of what the records can't show, where that may make a claim look supported. These notes
// change no verdict.
import ./equipment { Log }
import ./foods
import ./menu { MenuClaim }
import ./minutes { Minute, date_of }
import ./places { Places }
import ./recipes { Cookbook }
import ./records { Record, Statement }
import ./stays { Whereabouts, whereabouts }

// A batch takes in nothing that its ingredients pick up later, and the records can't show whether
// it was in the equipment with them. The notes are in the order written.
pub fn long_use_notes(
  records: [Record],
  places: Places,
  cookbook: Cookbook,
  logs: [Log],
) -> List<Text> {
  by_food = whereabouts(logs, places.all.size)
  records.filter_map(record => {
    :make(at, name, _) | :add(at, name, _) = record.statement else return none
    food = places.of(name)
    ingredient = try foods.names_in(cookbook.ingredients(record.statement))
      .map(each => places.of(each))
      .first_where(each => goes_on_without(by_food[each], by_food[food], at))
    used = places.all[ingredient].name
    "{places.all[food].name} is made during a long use of {used}, "
      + "and misses what {used} picks up later ({record.citation})"
  })
}

// Returns whether a long use of the ingredient covers the minute `made` and ends later, with no use
// of the food in that equipment from then through its end.
fn goes_on_without(ingredient: Whereabouts, food: Whereabouts, made: Minute) -> Bool {
  ingredient.any((station, uses) => {
    // What excuses the use that ends first excuses the others too.
    end = uses.first_end(start_by: made, end_from: made + 1) else return false
    own = food.get(station) else return true
    own.first_end(start_by: end, end_from: made) is none
  })
}

// A forgotten `use` looks like no contact. Returns a note for each dish that no use names, by its
// key, in the menu's order.
pub fn unused_dish_notes(claims: [MenuClaim], places: Places, logs: [Log]) -> Map<Text, Text> {
  used = Set.of(logs.flat_map(log => log.uses.flat_map(use => use.foods)))

  // With `no equipment used`, one note already speaks for every dish.
  if used.is_empty() { return Map() }

  var notes = Map<Text, Text>()
  for each in claims {
    food = places.of(each.dish)
    if used.has(food) or notes.has(each.dish.key) { continue }
    notes[each.dish.key] = "no use of equipment names {places.all[food].name} ({each.citation})"
  }

  notes
}

// The records can't show that a recipe changed from one day to the next.
pub fn dates_note(records: [Record]) -> Text? {
  times = records.flat_map(record => cooking_times(record.statement))
  earliest = date_of(try times.min())
  latest = date_of(try times.max())
  if earliest == latest { return none }

  has_makes = records.any(record => record.statement is :make(_, _, _))
  has_lists = records.any(record => record.statement is :make(_, _, some(_)) | :add(_, _, _))
  subject = if has_makes { "uses and batches" } else { "uses" }
  exception = if has_lists { ", except for batches with their own ingredients" } else { "" }
  "{subject} from {earliest} to {latest} are all read with the same recipes and declarations{exception}"
}

// A cleaning or a discard means the same whatever the recipes are.
fn cooking_times(statement: Statement) -> List<Minute> {
  match statement {
    :use(during, _, _) => [during.start, during.end]
    :make(at, _, _) | :add(at, _, _) => [at]
    else => []
  }
}
