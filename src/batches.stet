// Works out from the `make` and `discard` lines which batches are on hand at each time.
import ./citations { Citation }
import ./network { Minute, count_before }
import ./places { Places }
import ./recipes { Cookbook }
import ./records { Mistake, Name, Record, check_each }

// Every plate is served after the whole log.
pub const serving_time: Minute = Int.max_value()

// When one food is made, and its discards that count. Both are in order.
//
// The batches from one discard to the next are a lot. They're always named together and they go
// together, so nothing needs to tell them apart.
type Shelf { makes: List<Minute>, discards: List<Minute> }

fn Shelf.new(makes: [Minute], discards: [Minute]) -> Shelf {
  busy = Set.of(makes)
  Shelf { makes: makes.sorted(), discards: discards.filter(at => not busy.has(at)).sorted() }
}

// A lot lasts through the minute of its discard.
fn Shelf.lot(self, at: Minute) -> Size { count_before(@discards, at) }

fn Shelf.is_stocked(self, at: Minute) -> Bool {
  made = @makes.partition_point(each => each <= at)
  made > 0 and @lot(@makes[made - 1]) == @lot(at)
}

// Has a shelf for each food that has a `make` line, by that food's place.
pub type Batches { shelves: Map<Size, Shelf> }

pub fn Batches.new(records: [Record], places: Places) -> Batches {
  var makes = Map<Text, List<Minute>>(), discards = Map<Text, List<Minute>>()
  for record in records {
    match record.statement {
      :make(at, name, _) => makes.get_or_insert(name.key, []).push(at)
      :discard(at, names) => for name in names { discards.get_or_insert(name.key, []).push(at) }
      else => {}
    }
  }

  check_each(records, record => check_names(record, places, makes))
  var shelves = Map<Size, Shelf>()
  for key, times in makes {
    shelves[places.by_key[key]] = Shelf(times, discards.get(key) else [])
  }

  Batches { shelves }
}

// If such a name were misspelled and passed over, the real food would miss a batch.
fn check_names(record: Record, places: Places, makes: Map<Text, List<Minute>>) {
  citation = record.citation
  match record.statement {
    :make(_, name, _) if not places.has_recipe(name) => fail Mistake {
      citation,
      message: "\"{name.text}\" has no `recipe` line",
    }
    :discard(_, names) => for name in names {
      if not makes.has(name.key) {
        fail Mistake { citation, message: "\"{name.text}\" has no `make` line" }
      }
    }
    else => {}
  }
}

// A line that names a food when there's none of it shows that a `make` is missing or mistimed, and
// nothing says what was in that batch.
pub fn Batches.check_on_hand(self, records: [Record], places: Places, cookbook: Cookbook) {
  check_each(records, record => @check_line(record, places, cookbook))
}

fn Batches.check_line(self, record: Record, places: Places, cookbook: Cookbook) {
  citation = record.citation
  match record.statement {
    :use(at, _, names) => for name in names { @check_food(name, at, citation, places) }
    :make(at, food, list) => for each in cookbook.ingredients(food, list) {
      @check_food(each.name, at, citation, places)
    }
    :menu(dish, _) => @check_food(dish, serving_time, citation, places)
    else => {}
  }
}

fn Batches.check_food(self, name: Name, at: Minute, citation: Citation, places: Places) {
  if @shelves.get(places.of(name)) is some(shelf) and not shelf.is_stocked(at) {
    when = if at == serving_time { "left after the whole log" } else { "on hand in that minute" }
    fail Mistake { citation, message: "no batch of \"{name.text}\" is {when}" }
  }
}
