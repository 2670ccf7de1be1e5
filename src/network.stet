// The ways that an allergen can move around a kitchen, and the search for paths to a plate.
//
// A place is a food or a piece of equipment, and is known here only by its number.
import ./citations { Citation }
import ./minutes { Minute, Period, all_times }

part proofs/network

// How an allergen gets from one place to the next. `taken_at` is when a batch took it in, by a
// `make` or an addition. It's none for a recipe that's read as it's written.
pub type Passage =
  | ingredient(taken_at: Minute?)
  | alternative(original: Size, taken_at: Minute?)  // goes in instead of one of the ingredients
  | substitute  // may stand in for a food anywhere in the kitchen
  | left_on(Period)  // from a food to equipment
  | picked_up(Period)  // from equipment to a food

// What a path may pass through. Each of these allows all that the one before it does.
pub type Reach = ingredients | substitutes | contact

pub table allows(reach: Reach, passage: Passage) -> Bool {
  _            | :ingredient(_)                    => true
  :substitutes | :alternative(_, _) or :substitute => true
  :contact     | _                                 => true
  _            | _                                 => false
}

// The claims about paths rely on this table, so they would miss a passage that it left out.
claim every passage: Passage {
  allows(:contact, passage)
    and allows(:substitutes, passage) == (passage is not :left_on(_) | :picked_up(_))
    and allows(:ingredients, passage) == (passage is :ingredient(_))
}

pub data Link { from: Size, to: Size, passage: Passage, citation: Citation }

// The link can be crossed in any minute of its period. Returns none for a link of a recipe or a
// substitute, which holds at all times.
pub fn Link.time(self) -> Period? {
  claim (result is none) == (@passage is :ingredient(none) | :alternative(_, none) | :substitute)

  match @passage {
    :ingredient(taken_at) | :alternative(_, taken_at) => Period.at(try taken_at)
    :substitute => none
    :left_on(period) | :picked_up(period) => period
  }
}

// All that a search needs of a link. A month's log has far more links than fit in the processor's
// cache, and each claim may search them all, so this is kept small.
data Step { from: Size, time: Period, needs: Reach }

fn Link.step(self) -> Step {
  claim result.from == @from and result.time == (@time() else all_times)
  claim every reach: Reach { (Int(result.needs) <= Int(reach)) == allows(reach, @passage) }

  needs: Reach = match @passage {
    :ingredient(_) => :ingredients
    :alternative(_, _) | :substitute => :substitutes
    :left_on(_) | :picked_up(_) => :contact
  }

  Step { from: @from, time: @time() else all_times, needs }
}

pub type Network { pub readonly links_into: List<List<Link>>, steps_into: List<List<Step>> }
  claim @steps_into.size == @links_into.size and every place, links in @links_into {
    @steps_into[place].size == links.size
      and every index, link in links { @steps_into[place][index] == link.step() }
  }
  claim every place, links in @links_into {
    every link in links { link.to == place and link.from < @links_into.size }
  }

pub fn Network.new(place_count: Size, links: [Link]) -> Network {
  require links.all(link => link.from < place_count and link.to < place_count)

  claim result.links_into.size == place_count
  claim every link: Link { result.has(link) == links.has(link) }

  var links_into = List.filled(place_count, List<Link>())
  for link in links { links_into[link.to].push(link) }

  steps_into = links_into.map(into => into.map(link => link.step()))
  Network { links_into, steps_into }
}

pub spec fn Network.has(self, link: Link) -> Bool {
  link.to < @links_into.size and @links_into[link.to].has(link)
}

// A path is a chain of links that never goes back in time: none is over before an earlier one
// begins.
pub spec fn Network.is_path(self, path: [Link], source: Size, plate: Size, reach: Reach) -> Bool {
  (if path.size == 0 { source } else { path[path.size - 1].to }) == plate
    and (every i, link in path {
      @has(link)
        and allows(reach, link.passage)
        and link.from == if i == 0 { source } else { path[i - 1].to }
    })
    and every i in 0..path.size {
      every j in i + 1..path.size {
        if path[i].time() is some(earlier) and path[j].time() is some(later) {
          earlier.start <= later.end
        }
      }
    }
}

// The search has found that whatever is at `place` by `deadline` can get to the plate.
data Visit {
  place: Size,
  deadline: Minute,
  onward: Onward?,           // none at the plate
  distance: ProofOnly<Int>,  // how many links lead on to the plate
}

// The index of the next visit toward the plate, and that of the link among those into its place.
data Onward { visit: Size, link: Size }

// Returns the time by which something has to be at the link's start, in order to be at its end by
// `deadline`. Returns none if the link comes too late.
fn deadline_before(time: Period, deadline: Minute) -> Minute? {
  if time.start <= deadline { min(time.end, deadline) } else { none }
}

// Searches breadth first, backward from the plate. A place is visited again if it's found with a
// later deadline, since more of the log can then reach the plate through it.
fn Network.search(self, plate: Size, reach: Reach) -> List<Visit> {
  require plate < @links_into.size

  claim result.size > 0 and result[0].place == plate and result[0].deadline == Int.max_value()
  claim result[0].distance == 0 and is_nearest_first(result)
  claim every at in 0..result.size { @leads_to_plate(result, at, plate, reach) }
  claim every visit in result {
    every link in @links_into[visit.place] { is_followed(result, visit, link, reach) }
  }

  var visits: List<Visit> = [
    Visit { place: plate, deadline: Int.max_value(), onward: none, distance: proof_only(0) },
  ]
  var deadlines: List<Minute?> = List.filled(@links_into.size, none)
  deadlines[plate] = Int.max_value()

  var next = 0
  while next < visits.size {
    // The visits that are waiting are at most one link apart, so a new one is never nearer.
    invariant is_nearest_first(visits)
    invariant if next < visits.size {
      every each in visits { each.distance <= visits[next].distance + 1 }
    }

    // Every link into a visit that's done has been followed, so no path is missed.
    invariant every at in 0..next {
      every each in @links_into[visits[at].place] { is_followed(visits, visits[at], each, reach) }
    }

    visit = visits[next]
    for done, step in @steps_into[visit.place] {
      invariant every at in 0..visits.size { @leads_to_plate(visits, at, plate, reach) }
      invariant every place, known in deadlines {
        if known is some(deadline) {
          any each in visits { each.place == place and each.deadline >= deadline }
        }
      }

      invariant every each in @links_into[visit.place][..done] {
        is_followed(visits, visit, each, reach)
      }

      if Int(step.needs) > Int(reach) { continue }
      deadline = deadline_before(step.time, visit.deadline) else continue
      if deadlines[step.from] is some(known) and known >= deadline { continue }
      deadlines[step.from] = deadline
      onward = Onward { visit: next, link: done }
      visits.push(Visit {
        place: step.from,
        deadline,
        onward,
        distance: proof_only(visit.distance + 1),
      })
    }

    next += 1
  }

  visits
}

// Returns a shortest path to the plate from each place that has one, nearest first. `is_wanted` has
// an item for each place, and the places that aren't wanted are left out.
pub fn Network.paths_to(
  self,
  plate: Size,
  reach: Reach,
  is_wanted: [Bool],
) -> Map<Size, List<Link>> {
  require plate < @links_into.size and is_wanted.size == @links_into.size

  // Every path that's returned is real, no wanted place that has a path is left out, and none has a
  // shorter one.
  claim every source, path in result {
    source < is_wanted.size and is_wanted[source] and @is_path(path, source, plate, reach)
  }

  claim every source in 0..is_wanted.size {
    every path: List<Link> {
      if is_wanted[source] and @is_path(path, source, plate, reach) {
        result.get(source) is some(found) and found.size <= path.size
      }
    }
  }

  visits = @search(plate, reach)
  var paths = Map<Size, List<Link>>()
  for at, visit in visits {
    invariant every each in visits[..at] {
      if is_wanted[each.place] {
        paths.get(each.place) is some(path) and path.size <= each.distance
      }
    }

    invariant every _, path in paths {
      every each in visits[at..] { path.size <= each.distance }
    }

    if is_wanted[visit.place] and not paths.has(visit.place) {
      paths[visit.place] = @path_from(visits, at, plate, reach)
    }
  }

  prove every source in 0..is_wanted.size {
    every path: List<Link> {
      if @is_path(path, source, plate, reach) {
        any visit in visits { visit.place == source and visit.distance <= path.size }
      }
    }
  } by {
    path_is_found(self, visits, path, source, plate, reach, 0)
  }

  paths
}

fn Network.path_from(self, visits: [Visit], start: Size, plate: Size, reach: Reach) -> List<Link> {
  proved require start < visits.size
  proved require every at in 0..visits.size { @leads_to_plate(visits, at, plate, reach) }

  claim @is_path(result, visits[start].place, plate, reach)
  claim result.size == visits[start].distance

  var path = List<Link>(), at = start
  while visits[at].onward is some(onward) {
    // The path so far ends at this visit, in time for every link that's still to come.
    invariant @is_path(path, visits[start].place, visits[at].place, reach)
    invariant every link in path {
      if link.time() is some(time) { time.start <= visits[at].deadline }
    }

    at = onward.visit
    path.push(@links_into[visits[at].place][onward.link])
  }

  path
}
