// Works out from the `make` and `discard` lines which batches are on hand at each time, and gives
// them their places.
//
// A food's own place stands for its `recipe` line and every batch together, which is what its name
// means when the time isn't known. If it has a `make` line, it also gets a place for the `recipe`
// line alone, and one for each lot. A lot is the batches from one discard to the next. They're
// always named together and they go together, so nothing needs to tell them apart. An addition goes
// into the lot that's on hand, and has no say in when a lot begins or ends.
import ./findings { Place }
import ./minutes { Minute, Period, count_before, is_in_order }
import ./on_hand {
  has_any_on_hand, has_batches, is_available, is_discarded, is_in_use, is_made, is_on_hand,
}
import ./places { Places, is_recipe }
import ./records { Intake, Name, Record }

part proofs/batches

// No list in Stet is longer than this, so it refuses no kitchen. A shelf's first place is a list's
// size, and saying so shows that the places of its lots fit in a Size.
const max_list_size = 1 << 48

// When one food is made, and its discards that count. Both are in order. The places of its lots
// come right after `recipe_place`.
pub type Shelf { makes: List<Minute>, discards: List<Minute>, pub readonly recipe_place: Size }
  claim is_in_order(@makes) and is_in_order(@discards) and @recipe_place <= max_list_size

fn Shelf.new(makes: [Minute], discards: [Minute], recipe_place: Size) -> Shelf {
  proved require recipe_place <= max_list_size

  claim every at: Minute {
    result.makes.has(at) == makes.has(at)
      and result.discards.has(at) == (discards.has(at) and not makes.has(at))
  }

  busy = Set.of(makes)
  counted = discards.filter(at => not busy.has(at))
  Shelf { makes: makes.sorted(), discards: counted.sorted(), recipe_place }
}

// There's a lot up to each discard, and one after the last.
fn Shelf.lot_count(self) -> Size { @discards.size + 1 }

// The `recipe` line has a place, and so does each lot.
fn Shelf.place_count(self) -> Size { 1 + @lot_count() }

pub fn Shelf.all_places(self) -> List<Size> {
  places_between(@recipe_place, @recipe_place + @place_count())
}

fn places_between(start: Size, end: Size) -> List<Size> {
  claim every place: Size { result.has(place) == (start <= place < end) }

  var all = List<Size>()
  for place in start..end { all.push(place) }

  all
}

// A lot lasts through the minute of its discard.
fn Shelf.lot(self, at: Minute) -> Size { @recipe_place + 1 + count_before(@discards, at) }

fn Shelf.is_stocked(self, at: Minute) -> Bool {
  claim result == any made in @makes { made <= at and not @is_emptied(made, at) }

  made = @makes.partition_point(each => each <= at)
  made > 0 and @lot(@makes[made - 1]) == @lot(at)
}

pub type Batches {
  pub readonly shelves: Map<Size, Shelf>,  // for each food that has a `make` line, by its own place
  pub readonly places: List<Place>,        // the foods' own, and then the shelves'
}

pub fn Batches.new(records: [Record], places: Places) -> Batches {
  proved require every food: Text {
    if has_batches(records, food) { is_recipe(places, food) }
  }

  claim result.agrees_with(records, places) and places.all.is_prefix_of(result.places)

  makes = make_times(records)
  discards = discard_times(records)

  prove every key, _ in makes { is_recipe(places, key) }
  var shelves = Map<Size, Shelf>(), all = copy places.all
  for key, times in makes {
    invariant places.all.is_prefix_of(all)
    invariant every other, place in places.by_key {
      shelves.has(place) == (makes.has(other) and not _rest.has(other))
        and if shelves.get(place) is some(shelf) { shelf.agrees_with(records, other) }
    }

    food = places.by_key[key]
    shelf = Shelf(times, discards.get(key) else [], all.size)
    all.grow_by(shelf.place_count(), places.all[food])
    shelves[food] = shelf
  }

  Batches { shelves, places: all }
}

fn make_times(records: [Record]) -> Map<Text, List<Minute>> {
  claim every food: Text { result.has(food) == has_batches(records, food) }
  claim every food: Text {
    every at: Minute { is_made(records, food, at) == has_time(result, food, at) }
  }

  var times = Map<Text, List<Minute>>()
  for done, record in records {
    invariant every food: Text {
      every at: Minute {
        is_made(records[..done], food, at) == has_time(times, food, at)
      }
    }

    :intake(Intake { kind: :make, at, food: name, .. }) = record.statement else continue
    prove is_made(records, name.key, at)
    times.get_or_insert(name.key, []).push(at)
  }

  times
}

fn discard_times(records: [Record]) -> Map<Text, List<Minute>> {
  claim every food: Text {
    every at: Minute {
      is_discarded(records, food, at) == has_time(result, food, at)
    }
  }

  var times = Map<Text, List<Minute>>()
  for done, record in records {
    invariant every food: Text {
      every at: Minute {
        is_discarded(records[..done], food, at) == has_time(times, food, at)
      }
    }

    :discard(minute, names) = record.statement else continue
    for count, name in names {
      invariant every food: Text {
        every at: Minute {
          has_time(times, food, at)
            == (is_discarded(records[..done], food, at)
              or (at == minute and any each in names[..count] { each.key == food }))
        }
      }

      times.get_or_insert(name.key, []).push(minute)
    }
  }

  times
}

// Returns whether the food has a `make` line, and no batch on hand in this minute.
pub fn Batches.lacks(self, places: Places, name: Name, at: Minute) -> Bool {
  claim every records: List<Record> {
    if @agrees_with(records, places) { result == not is_available(records, name.key, at) }
  }

  @shelves.get(places.of(name)) is some(shelf) and not shelf.is_stocked(at)
}

// Returns whether the food has a discard that counts in this minute.
pub fn Batches.counts_discard(self, food: Size, at: Minute) -> Bool {
  shelf = @shelves.get(food) else return false
  shelf.discards.get(count_before(shelf.discards, at)) == at
}

// Returns the place of what the food's name means in this minute. With none on hand, which only an
// `or` allows, that's its recipe.
pub fn Batches.place_at(self, food: Size, at: Minute) -> Size {
  shelf = @shelves.get(food) else return food
  if shelf.is_stocked(at) { shelf.lot(at) } else { shelf.recipe_place }
}

// Returns the places of what the food's name means in a use. A long one may span several lots.
pub fn Batches.places_during(self, food: Size, during: Period) -> List<Size> {
  claim every place: Size { result.has(place) == @is_place_during(food, during, place) }

  shelf = @shelves.get(food) else return [food]
  places_between(shelf.lot(during.start), shelf.lot(during.end) + 1)
}
