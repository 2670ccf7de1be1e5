// Works out from the `make` and `discard` lines which batches are on hand at each time, and leads
// each link to and from the batches that its names mean.
//
// A food's own place stands for its `recipe` line and every batch together, which is what its name
// means when the time isn't known. If it has a `make` line, it also gets a place for the `recipe`
// line alone, and one for each lot. A lot is the batches from one discard to the next. They're
// always named together and they go together, so nothing needs to tell them apart.
import ./citations { Citation }
import ./findings { Place }
import ./network { Link, Minute, count_before }
import ./places { Places }
import ./recipes { Cookbook }
import ./records { Mistake, Name, Record, check_each }

// Every plate is served after the whole log.
pub const serving_time: Minute = Int.max_value()

// When one food is made, and its discards that count. Both are in order. The places of its lots
// come right after `recipe_place`.
type Shelf { makes: List<Minute>, discards: List<Minute>, recipe_place: Size }

fn Shelf.new(makes: [Minute], discards: [Minute], recipe_place: Size) -> Shelf {
  busy = Set.of(makes)
  counted = discards.filter(at => not busy.has(at))
  Shelf { makes: makes.sorted(), discards: counted.sorted(), recipe_place }
}

fn Shelf.place_count(self) -> Size { @discards.size + 2 }

// A lot lasts through the minute of its discard.
fn Shelf.lot(self, at: Minute) -> Size { @recipe_place + 1 + count_before(@discards, at) }

fn Shelf.is_stocked(self, at: Minute) -> Bool {
  made = @makes.partition_point(each => each <= at)
  made > 0 and @lot(@makes[made - 1]) == @lot(at)
}

pub type Batches {
  shelves: Map<Size, Shelf>,         // for each food that has a `make` line, by its own place
  pub readonly places: List<Place>,  // the foods' own, and then the shelves'
}

pub fn Batches.new(records: [Record], places: Places) -> Batches {
  var makes = Map<Text, List<Minute>>(), discards = Map<Text, List<Minute>>()
  for record in records {
    match record.statement {
      :make(at, name, _) => makes.get_or_insert(name.key, []).push(at)
      :discard(at, names) => for name in names { discards.get_or_insert(name.key, []).push(at) }
      else => {}
    }
  }

  check_each(records, record => check_names(record, places, makes))
  var shelves = Map<Size, Shelf>(), all = copy places.all
  for key, times in makes {
    food = places.by_key[key]
    shelf = Shelf(times, discards.get(key) else [], all.size)
    all.grow_by(shelf.place_count(), places.all[food])
    shelves[food] = shelf
  }

  Batches { shelves, places: all }
}

// If such a name were misspelled and passed over, the real food would miss a batch.
fn check_names(record: Record, places: Places, makes: Map<Text, List<Minute>>) {
  citation = record.citation
  match record.statement {
    :make(_, name, _) if not places.has_recipe(name) => fail Mistake {
      citation,
      message: "\"{name.text}\" has no `recipe` line",
    }
    :discard(_, names) => for name in names {
      if not makes.has(name.key) {
        fail Mistake { citation, message: "\"{name.text}\" has no `make` line" }
      }
    }
    else => {}
  }
}

// A line that names a food when there's none of it shows that a `make` is missing or mistimed, and
// nothing says what was in that batch.
pub fn Batches.check_on_hand(self, records: [Record], places: Places, cookbook: Cookbook) {
  check_each(records, record => @check_line(record, places, cookbook))
}

fn Batches.check_line(self, record: Record, places: Places, cookbook: Cookbook) {
  citation = record.citation
  match record.statement {
    :use(at, _, names) => for name in names { @check_food(name, at, citation, places) }
    :make(at, food, list) => for each in cookbook.ingredients(food, list) {
      @check_food(each.name, at, citation, places)
    }
    :menu(dish, _) => @check_food(dish, serving_time, citation, places)
    else => {}
  }
}

fn Batches.check_food(self, name: Name, at: Minute, citation: Citation, places: Places) {
  if @shelves.get(places.of(name)) is some(shelf) and not shelf.is_stocked(at) {
    when = if at == serving_time { "left after the whole log" } else { "on hand in that minute" }
    fail Mistake { citation, message: "no batch of \"{name.text}\" is {when}" }
  }
}

// Returns the place of what the food's name means in this minute. With none on hand, which only an
// `or` allows, that's its recipe.
pub fn Batches.place_at(self, food: Size, at: Minute) -> Size {
  shelf = @shelves.get(food) else return food
  if shelf.is_stocked(at) { shelf.lot(at) } else { shelf.recipe_place }
}

// The links that are given know only the foods' own places. Their order is kept.
pub fn Batches.route(self, links: [Link]) -> List<Link> {
  var routed = List<Link>()
  for link in links {
    from = @start(link)
    routed.push(Link { ..link, from })
    for to in @other_ends(link) { routed.push(Link { ..link, from, to }) }
  }

  routed
}

fn Batches.start(self, link: Link) -> Size {
  if link.passage is :picked_up(_) { return link.from }
  if link.time() is some(at) { return @place_at(link.from, at) }

  // As its own substitute, a food would bring back its discarded batches.
  if link.from == link.to and @shelves.get(link.from) is some(shelf) { return shelf.recipe_place }
  link.from
}

// Returns the places that the link leads into, besides the food's own.
fn Batches.other_ends(self, link: Link) -> List<Size> {
  shelf = @shelves.get(link.to) else return []
  match link.passage {
    :ingredient(none) | :alternative(_, none) => [shelf.recipe_place]
    :ingredient(some(at)) | :alternative(_, some(at)) | :picked_up(at) => [shelf.lot(at)]
    :substitute => List.filled_by(shelf.place_count(), index => shelf.recipe_place + index)
    :left_on(_) => []
  }
}

// Returns a note for each discard that doesn't count, in the order written.
pub fn notes(records: [Record], places: Places) -> List<Text> {
  busy = Set.of(records.filter_map(record => {
    if record.statement is :make(at, name, _) { (places.of(name), at) } else { none }
  }))

  records.flat_map(record => {
    :discard(at, names) = record.statement else return List<Text>()
    names
      .map(name => places.of(name))
      .filter(food => busy.has((food, at)))
      .map(
        food => "a discard of {places.all[food].name} doesn't count, as it's in the same minute as a make ({record.citation})"
      )
  })
}
