// Why the search finds every path, only real ones, and the shortest first.
part of network

// The visit is the plate, or else one link away from an earlier visit.
spec fn Network.leads_to_plate(self, visits: [Visit], at: Int, plate: Size, reach: Reach) -> Bool {
  0 <= at < visits.size
    and 0 <= visits[at].distance <= at
    and visits[at].place < @links_into.size
    and match visits[at].onward {
      none => visits[at].place == plate and visits[at].distance == 0
      some(onward) => onward.visit < at
        and visits[at].distance == visits[onward.visit].distance + 1
        and @links_into.get(visits[onward.visit].place) is some(links)
        and links.get(onward.link) is some(link)
        and allows(reach, link.passage)
        and link.from == visits[at].place
        and deadline_before(link.time() else all_times, visits[onward.visit].deadline)
          == visits[at].deadline
    }
}

spec fn is_nearest_first(visits: [Visit]) -> Bool {
  every i in 0..visits.size {
    every j in i..visits.size { visits[i].distance <= visits[j].distance }
  }
}

spec fn is_found(visits: [Visit], place: Size, deadline: Minute, distance: Int) -> Bool {
  any visit in visits {
    visit.place == place and visit.deadline >= deadline and visit.distance <= distance
  }
}

// If the link can be followed back from this visit, its start has been found no farther away.
spec fn is_followed(visits: [Visit], visit: Visit, link: Link, reach: Reach) -> Bool {
  if allows(reach, link.passage)
      and deadline_before(link.time() else all_times, visit.deadline) is some(deadline) {
    is_found(visits, link.from, deadline, visit.distance + 1)
  } else {
    true
  }
}

// By induction from the plate, each place on a path is found with a deadline that leaves time for
// the `done` links before it, and no farther from the plate than the path has it.
proof fn path_is_found(
  network: Network,
  visits: [Visit],
  path: [Link],
  source: Size,
  plate: Size,
  reach: Reach,
  done: Int,
) {
  require 0 <= done <= path.size, network.is_path(path, source, plate, reach)
  require visits.size > 0, visits[0].place == plate, visits[0].deadline == Int.max_value()
  require visits[0].distance == 0
  require every visit in visits { visit.place < network.links_into.size }
  require every visit in visits {
    every link in network.links_into[visit.place] { is_followed(visits, visit, link, reach) }
  }

  decreases path.size - done

  claim any visit in visits {
    visit.distance <= path.size - done
      and visit.place == (if done == 0 { source } else { path[done - 1].to })
      and every i in 0..done {
        if path[i].time() is some(time) { time.start <= visit.deadline }
      }
  }

  if done < path.size {
    path_is_found(network, visits, path, source, plate, reach, done + 1)
  }
}
