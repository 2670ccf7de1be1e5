// Works out from the `make` and `discard` lines which batches are on hand at each time, and gives
// them their places.
//
// A food's own place stands for its `recipe` line and every batch together, which is what its name
// means when the time isn't known. If it has a `make` line, it also gets a place for the `recipe`
// line alone, and one for each lot. A lot is the batches from one discard to the next. They're
// always named together and they go together, so nothing needs to tell them apart. An addition goes
// into the lot that's on hand, and has no say in when a lot begins or ends.
import ./citations { Citation }
import ./findings { Place }
import ./minutes { Minute, Period, count_before, is_in_order, serving_time }
import ./on_hand { has_any_on_hand, has_batches, is_discarded, is_in_use, is_made, is_on_hand }
import ./places { Places }
import ./recipes { Cookbook, is_in_batch }
import ./records { Ingredient, Intake, Mistake, Mistakes, Name, Record, Statement }

part proofs/batches

spec fn is_available(records: [Record], food: Text, at: Minute) -> Bool {
  not has_batches(records, food) or has_any_on_hand(records, food, at)
}

spec fn has_ingredients(records: [Record], intake: Intake) -> Bool {
  every each: Ingredient {
    if is_in_batch(records, intake, each) { is_available(records, each.name.key, intake.at) }
  }
}

// No food that the statement needs has batches without one on hand, and an addition has a batch to
// go into.
pub spec fn is_supplied(records: [Record], statement: Statement) -> Bool {
  match statement {
    :use(during, _, names) => every name in names {
      is_available(records, name.key, during.start) and is_available(records, name.key, during.end)
    }
    :intake(intake) => has_ingredients(records, intake)
      and if intake.kind == :addition { has_any_on_hand(records, intake.food.key, intake.at) }
    :menu(dish, _) => is_available(records, dish.key, serving_time)
    else => true
  }
}

// No list in Stet is longer than this, so it refuses no kitchen. A shelf's first place is a list's
// size, and saying so shows that the places of its lots fit in a Size.
const max_list_size = 1 << 48

// When one food is made, and its discards that count. Both are in order. The places of its lots
// come right after `recipe_place`.
pub type Shelf { makes: List<Minute>, discards: List<Minute>, pub readonly recipe_place: Size }
  claim is_in_order(@makes) and is_in_order(@discards) and @recipe_place <= max_list_size

fn Shelf.new(makes: [Minute], discards: [Minute], recipe_place: Size) -> Shelf {
  proved require recipe_place <= max_list_size

  claim every at: Minute {
    result.makes.has(at) == makes.has(at)
      and result.discards.has(at) == (discards.has(at) and not makes.has(at))
  }

  busy = Set.of(makes)
  counted = discards.filter(at => not busy.has(at))
  Shelf { makes: makes.sorted(), discards: counted.sorted(), recipe_place }
}

// There's a lot up to each discard, and one after the last.
fn Shelf.lot_count(self) -> Size { @discards.size + 1 }

// The `recipe` line has a place, and so does each lot.
fn Shelf.place_count(self) -> Size { 1 + @lot_count() }

pub fn Shelf.all_places(self) -> List<Size> {
  places_between(@recipe_place, @recipe_place + @place_count())
}

fn places_between(start: Size, end: Size) -> List<Size> {
  claim every place: Size { result.has(place) == (start <= place < end) }

  var all = List<Size>()
  for place in start..end { all.push(place) }

  all
}

// A lot lasts through the minute of its discard.
fn Shelf.lot(self, at: Minute) -> Size { @recipe_place + 1 + count_before(@discards, at) }

fn Shelf.is_stocked(self, at: Minute) -> Bool {
  claim result == any made in @makes { made <= at and not @is_emptied(made, at) }

  made = @makes.partition_point(each => each <= at)
  made > 0 and @lot(@makes[made - 1]) == @lot(at)
}

pub type Batches {
  pub readonly shelves: Map<Size, Shelf>,  // for each food that has a `make` line, by its own place
  pub readonly places: List<Place>,        // the foods' own, and then the shelves'
}

pub fn Batches.new(records: [Record], places: Places) -> Batches {
  claim if succeeds {
    result.agrees_with(records, places)
      and places.all.is_prefix_of(result.places)
      and every record in records { names_its_batch(records, places, record.statement) }
  }

  makes = make_times(records)
  discards = discard_times(records)

  var mistakes = Mistakes {}
  for done, record in records {
    invariant if mistakes.is_empty() {
      every earlier in records[..done] { names_its_batch(records, places, earlier.statement) }
    }

    mistakes.collect(() => check_names(record, places, makes))
  }

  mistakes.fail_if_any()
  prove every key, _ in makes { is_recipe(places, key) }
  var shelves = Map<Size, Shelf>(), all = copy places.all
  for key, times in makes {
    invariant places.all.is_prefix_of(all)
    invariant every other, place in places.by_key {
      shelves.has(place) == (makes.has(other) and not _rest.has(other))
        and if shelves.get(place) is some(shelf) { shelf.agrees_with(records, other) }
    }

    food = places.by_key[key]
    shelf = Shelf(times, discards.get(key) else [], all.size)
    all.grow_by(shelf.place_count(), places.all[food])
    shelves[food] = shelf
  }

  Batches { shelves, places: all }
}

fn make_times(records: [Record]) -> Map<Text, List<Minute>> {
  claim every food: Text { result.has(food) == has_batches(records, food) }
  claim every food: Text {
    every at: Minute { is_made(records, food, at) == has_time(result, food, at) }
  }

  var times = Map<Text, List<Minute>>()
  for done, record in records {
    invariant every food: Text {
      every at: Minute {
        is_made(records[..done], food, at) == has_time(times, food, at)
      }
    }

    :intake(Intake { kind: :make, at, food: name, .. }) = record.statement else continue
    prove is_made(records, name.key, at)
    times.get_or_insert(name.key, []).push(at)
  }

  times
}

fn discard_times(records: [Record]) -> Map<Text, List<Minute>> {
  claim every food: Text {
    every at: Minute {
      is_discarded(records, food, at) == has_time(result, food, at)
    }
  }

  var times = Map<Text, List<Minute>>()
  for done, record in records {
    invariant every food: Text {
      every at: Minute {
        is_discarded(records[..done], food, at) == has_time(times, food, at)
      }
    }

    :discard(minute, names) = record.statement else continue
    for count, name in names {
      invariant every food: Text {
        every at: Minute {
          has_time(times, food, at)
            == (is_discarded(records[..done], food, at)
              or (at == minute and any each in names[..count] { each.key == food }))
        }
      }

      times.get_or_insert(name.key, []).push(minute)
    }
  }

  times
}

// A `make` is of a food that has a `recipe` line, and an addition is to one that has a `make` line.
spec fn names_its_batch(records: [Record], places: Places, statement: Statement) -> Bool {
  :intake(intake) = statement else return true
  match intake.kind {
    :make => is_recipe(places, intake.food.key)
    :addition => has_batches(records, intake.food.key)
  }
}

// If such a name were misspelled and passed over, the real food would miss a batch.
fn check_names(record: Record, places: Places, makes: Map<Text, List<Minute>>) {
  claim if succeeds and record.statement is :intake(intake) {
    if intake.kind == :make {
      is_recipe(places, intake.food.key)
    } else {
      makes.has(intake.food.key)
    }
  }

  citation = record.citation
  match record.statement {
    :intake(intake) => match intake.kind {
      :make => if not places.has_recipe(intake.food) {
        fail Mistake { citation, message: "\"{intake.food.text}\" has no `recipe` line" }
      }
      :addition => check_made(intake.food, citation, makes)
    }
    :discard(_, names) => for name in names { check_made(name, citation, makes) }
    else => {}
  }
}

fn check_made(name: Name, citation: Citation, makes: Map<Text, List<Minute>>) {
  if not makes.has(name.key) {
    fail Mistake { citation, message: "\"{name.text}\" has no `make` line" }
  }
}

// A line that names a food when there's none of it shows that a `make` is missing or mistimed, and
// nothing says what was in that batch.
pub fn Batches.check_on_hand(self, records: [Record], places: Places, cookbook: Cookbook) {
  proved require @agrees_with(records, places) and cookbook.records == records
  proved require every record in records { names_its_batch(records, places, record.statement) }

  claim succeeds == every record in records { is_supplied(records, record.statement) }

  var mistakes = Mistakes {}
  for done, record in records {
    invariant mistakes.is_empty()
      == every earlier in records[..done] { is_supplied(records, earlier.statement) }

    mistakes.collect(() => @check_line(record, places, cookbook))
  }

  mistakes.fail_if_any()
}

fn Batches.check_line(self, record: Record, places: Places, cookbook: Cookbook) {
  claim if @agrees_with(cookbook.records, places)
      and names_its_batch(cookbook.records, places, record.statement) {
    succeeds == is_supplied(cookbook.records, record.statement)
  }

  citation = record.citation
  match record.statement {
    :use(during, _, names) => for name in names { @check_use(name, during, citation, places) }
    :intake(intake) => {
      if intake.kind == :addition {
        @check_food(intake.food, intake.at, "on hand in that minute", citation, places)
      }

      @check_ingredients(intake, citation, places, cookbook)
    }
    :menu(dish, _) => @check_food(dish, serving_time, "left after the whole log", citation, places)
    else => {}
  }
}

fn Batches.check_ingredients(
  self,
  intake: Intake,
  citation: Citation,
  places: Places,
  cookbook: Cookbook,
) {
  claim if @agrees_with(cookbook.records, places) {
    succeeds == has_ingredients(cookbook.records, intake)
  }

  for each in cookbook.ingredients(intake) {
    @check_food(each.name, intake.at, "on hand in that minute", citation, places)
  }
}

fn Batches.check_use(self, name: Name, during: Period, citation: Citation, places: Places) {
  claim every records: List<Record> {
    if @agrees_with(records, places) {
      succeeds
        == (is_available(records, name.key, during.start)
          and is_available(records, name.key, during.end))
    }
  }

  if during.start == during.end {
    @check_food(name, during.start, "on hand in that minute", citation, places)
  } else {
    @check_food(name, during.start, "on hand when the use starts", citation, places)
    @check_food(name, during.end, "on hand when the use ends", citation, places)
  }
}

fn Batches.check_food(self, name: Name, at: Minute, when: Str, citation: Citation, places: Places) {
  claim every records: List<Record> {
    if @agrees_with(records, places) { succeeds == is_available(records, name.key, at) }
  }

  if @shelves.get(places.of(name)) is some(shelf) and not shelf.is_stocked(at) {
    fail Mistake { citation, message: "no batch of \"{name.text}\" is {when}" }
  }
}

// Returns whether the food has a discard that counts in this minute.
pub fn Batches.counts_discard(self, food: Size, at: Minute) -> Bool {
  shelf = @shelves.get(food) else return false
  shelf.discards.get(count_before(shelf.discards, at)) == at
}

// Returns the place of what the food's name means in this minute. With none on hand, which only an
// `or` allows, that's its recipe.
pub fn Batches.place_at(self, food: Size, at: Minute) -> Size {
  shelf = @shelves.get(food) else return food
  if shelf.is_stocked(at) { shelf.lot(at) } else { shelf.recipe_place }
}

// Returns the places of what the food's name means in a use. A long one may span several lots.
pub fn Batches.places_during(self, food: Size, during: Period) -> List<Size> {
  claim every place: Size { result.has(place) == @is_place_during(food, during, place) }

  shelf = @shelves.get(food) else return [food]
  places_between(shelf.lot(during.start), shelf.lot(during.end) + 1)
}
