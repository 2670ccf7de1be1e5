// Where a link has to lead, once its foods have batches.
part of routes

pub spec fn starts_at(batches: Batches, link: Link, from: Size) -> Bool {
  match link.passage {
    :picked_up(_) => from == link.from
    :ingredient(some(at)) | :alternative(_, some(at)) => from == batches.place_at(link.from, at)
    :left_on(during) => batches.is_place_during(link.from, during, from)
    else => from == if link.from == link.to { batches.home(link.from, none) } else { link.from }
  }
}

pub spec fn ends_at(batches: Batches, link: Link, to: Size) -> Bool {
  to == link.to or match link.passage {
    :left_on(_) => false
    :ingredient(some(at)) | :alternative(_, some(at)) => to == batches.place_at(link.to, at)
    :picked_up(during) => batches.is_place_during(link.to, during, to)
    :substitute => batches.shelves.get(link.to) is some(shelf) and shelf.has_place(to)
    else => to == batches.home(link.to, none)
  }
}

// `routed` is the same step as `link`, between the places that its names mean.
pub spec fn is_route_of(batches: Batches, routed: Link, link: Link) -> Bool {
  opaque
  routed.passage == link.passage
    and routed.citation == link.citation
    and starts_at(batches, link, routed.from)
    and ends_at(batches, link, routed.to)
}

pub spec fn are_routed(batches: Batches, links: [Link], network: Network) -> Bool {
  opaque
  every link in links {
    every routed: Link {
      if is_route_of(batches, routed, link) { network.has(routed) }
    }
  }
}
