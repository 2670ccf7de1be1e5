// What it means for the shelves to hold just what the records say, and which place a name means.
part of batches

spec fn has_time(times: Map<Text, List<Minute>>, food: Text, at: Minute) -> Bool {
  times.get(food) is some(list) and list.has(at)
}

// The place is the shelf's `recipe` line, or one of its lots.
pub spec fn Shelf.has_place(self, place: Size) -> Bool {
  @recipe_place <= place <= @recipe_place + @discards.size + 1
}

spec fn Shelf.is_emptied(self, from: Minute, to: Minute) -> Bool {
  any at in @discards { from <= at < to }
}

spec fn Shelf.agrees_with(self, records: [Record], food: Text) -> Bool {
  every at: Minute {
    @makes.has(at) == is_made(records, food, at)
      and @discards.has(at) == (is_discarded(records, food, at) and not is_made(records, food, at))
  }
}

pub spec fn Batches.agrees_with(self, records: [Record], places: Places) -> Bool {
  opaque
  every food, place in places.by_key {
    if @shelves.get(place) is some(shelf) {
      has_batches(records, food) and is_recipe(places, food) and shelf.agrees_with(records, food)
    } else {
      not has_batches(records, food)
    }
  }
}

// The place of the batch that's made in this minute, or with none, that of the food as it's
// written.
pub spec fn Batches.home(self, food: Size, made: Minute?) -> Size {
  shelf = @shelves.get(food) else return food
  if made is some(at) { shelf.lot(at) } else { shelf.recipe_place }
}

pub spec fn Batches.is_place_during(self, food: Size, during: Period, place: Size) -> Bool {
  shelf = @shelves.get(food) else return place == food
  shelf.lot(during.start) <= place <= shelf.lot(during.end)
}

proof fn lots_differ(shelf: Shelf, from: Minute, to: Minute) {
  require from <= to
  claim shelf.lot(from) <= shelf.lot(to)
  claim (shelf.lot(from) != shelf.lot(to)) == shelf.is_emptied(from, to)
}

// A food's name leads to the place of a batch for just as long as that batch is on hand.
pub proof fn name_means_batch(
  batches: Batches,
  records: [Record],
  places: Places,
  food: Text,
  place: Size,
  made: Minute,
  at: Minute,
) {
  require batches.agrees_with(records, places), places.by_key.get(food) == place
  require is_made(records, food, made), made <= at
  claim (batches.place_at(place, at) == batches.home(place, made))
    == is_on_hand(records, food, made, at)

  lots_differ(batches.shelves[place], made, at)
}

pub proof fn name_means_recipe(
  batches: Batches,
  records: [Record],
  places: Places,
  food: Text,
  place: Size,
  at: Minute,
) {
  require batches.agrees_with(records, places), places.by_key.get(food) == place
  claim (batches.place_at(place, at) == batches.home(place, none))
    == not has_any_on_hand(records, food, at)
}

pub proof fn use_means_batch(
  batches: Batches,
  records: [Record],
  places: Places,
  food: Text,
  place: Size,
  made: Minute?,
  during: Period,
) {
  require batches.agrees_with(records, places), places.by_key.get(food) == place
  require is_in_use(records, food, made, during)
  claim batches.is_place_during(place, during, batches.home(place, made))

  if made is some(minute) {
    prove every at: Minute {
      if during.has(at) and is_on_hand(records, food, minute, at) {
        batches.is_place_during(place, during, batches.home(place, made))
      }
    } by {
      lots_differ(batches.shelves[place], minute, at)
      lots_differ(batches.shelves[place], during.start, at)
      lots_differ(batches.shelves[place], at, during.end)
    }
  }
}

pub proof fn only_recipes_have_batches(
  batches: Batches,
  records: [Record],
  places: Places,
  food: Text,
  place: Size,
  made: Minute?,
) {
  require batches.agrees_with(records, places), places.by_key.get(food) == place
  claim batches.home(place, made) == place or places.all[place].contents is :recipe
}
