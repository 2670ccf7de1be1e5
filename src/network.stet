// The ways that an allergen can move around a kitchen, and the search for paths to a plate.
//
// A place is a food or a piece of equipment, and is known here only by its number.
import ./citations { Citation }

// Minutes since the start of 1970, by the kitchen's own clock.
pub type Minute = Int

// How an allergen gets from one place to the next.
pub type Passage =
  | ingredient
  | alternative(original: Size)  // goes into a recipe in place of one of its ingredients
  | substitute                   // may stand in for a food anywhere in the kitchen
  | left_on(Minute)              // from a food to equipment
  | picked_up(Minute)            // from equipment to a food

// What a path may pass through. Each of these allows all that the one before it does.
pub type Reach = ingredients | substitutes | contact

pub table allows(reach: Reach, passage: Passage) -> Bool {
  _            | :ingredient                    => true
  :substitutes | :alternative(_) or :substitute => true
  :contact     | _                              => true
  _            | _                              => false
}

pub data Link { from: Size, to: Size, passage: Passage, citation: Citation }

// Returns none for a link of a recipe or a substitute, which holds at all times.
pub fn Link.time(self) -> Minute? {
  match @passage {
    :ingredient | :alternative(_) | :substitute => none
    :left_on(minute) | :picked_up(minute) => minute
  }
}

pub type Network { links_into: List<List<Link>> }

pub fn Network.new(place_count: Size, links: [Link]) -> Network {
  require links.all(link => link.from < place_count and link.to < place_count)

  var links_into = List.filled(place_count, List<Link>())
  for link in links { links_into[link.to].push(link) }
  Network { links_into }
}

// The search has found that whatever is at `place` by `deadline` can get to the plate.
data Visit {
  place: Size,
  deadline: Minute,
  onward: Onward?,  // none at the plate
}

// The next link toward the plate, and the index of the visit that it leads to.
data Onward { link: Link, visit: Size }

// Returns the time by which something has to be at the link's start, in order to be at its end by
// `deadline`. Returns none if the link comes too late.
fn deadline_before(link: Link, deadline: Minute) -> Minute? {
  time = link.time() else return deadline
  if time <= deadline { time } else { none }
}

// Every place from which an allergen can get to one plate.
pub type Trace {
  visits: List<Visit>,
  first_visits: Map<Size, Size>,  // from a place to an index in `visits`
}

// Searches breadth first, backward from the plate. A place is visited again if it's found with a
// later deadline, since more of the log can then reach the plate through it.
pub fn Network.trace(self, plate: Size, reach: Reach) -> Trace {
  require plate < @links_into.size

  var visits: List<Visit> = [Visit { place: plate, deadline: Int.max_value(), onward: none }]
  var first_visits = Map<Size, Size>(), deadlines = Map<Size, Minute>()
  first_visits[plate] = 0
  deadlines[plate] = Int.max_value()

  var next = 0
  while next < visits.size {
    visit = visits[next]
    for link in @links_into[visit.place] {
      if not allows(reach, link.passage) { continue }
      deadline = deadline_before(link, visit.deadline) else continue
      if deadlines.get(link.from) is some(known) and known >= deadline { continue }
      deadlines[link.from] = deadline
      if not first_visits.has(link.from) { first_visits[link.from] = visits.size }
      visits.push(Visit { place: link.from, deadline, onward: Onward { link, visit: next } })
    }

    next += 1
  }

  Trace { visits, first_visits }
}

// Lists the places that reach the plate, nearest first.
pub fn Trace.sources(self) -> List<Size> { @first_visits.keys() }

// Returns a shortest path from `source` to the plate, if there is one.
pub fn Trace.path_from(self, source: Size) -> List<Link>? {
  var path = List<Link>(), at = try @first_visits.get(source)
  while @visits[at].onward is some(onward) {
    path.push(onward.link)
    at = onward.visit
  }

  path
}
