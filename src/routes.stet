// Leads each link to and from the batches that its names mean. The links of the recipes and the
// equipment know only the foods' own places, and batches.stet gives some foods more.
import ./batches { Batches }
import ./network { Link, Network }

part proofs/routes

// The links' order is kept.
pub fn route(batches: Batches, links: [Link]) -> List<Link> {
  claim every each: Link {
    result.has(each) == any link in links { is_route_of(batches, each, link) }
  }

  var routed = List<Link>()
  for link in links { routed.append(routes_of(batches, link)) }

  routed
}

fn routes_of(batches: Batches, link: Link) -> List<Link> {
  claim every each: Link { result.has(each) == is_route_of(batches, each, link) }

  ends = [link.to] + other_ends(batches, link)
  starts(batches, link).flat_map(from => ends.map(to => Link { ..link, from, to }))
}

// Returns the places that the link leads from.
fn starts(batches: Batches, link: Link) -> List<Size> {
  claim every from: Size { starts_at(batches, link, from) == result.has(from) }

  match link.passage {
    :picked_up(_) => [link.from]
    :left_on(during) => batches.places_during(link.from, during)
    :ingredient(some(at)) | :alternative(_, some(at)) => [batches.place_at(link.from, at)]

    // As its own substitute, a food would bring back its discarded batches.
    :ingredient(none) | :alternative(_, none) | :substitute => if link.from == link.to
        and batches.shelves.get(link.from) is some(shelf) {
      [shelf.recipe_place]
    } else {
      [link.from]
    }
  }
}

// Returns the places that the link leads into, besides the food's own.
fn other_ends(batches: Batches, link: Link) -> List<Size> {
  claim every to: Size {
    ends_at(batches, link, to) == (to == link.to or result.has(to))
  }

  shelf = batches.shelves.get(link.to) else return []
  match link.passage {
    :ingredient(none) | :alternative(_, none) => [shelf.recipe_place]
    :ingredient(some(at)) | :alternative(_, some(at)) => [batches.place_at(link.to, at)]
    :picked_up(during) => batches.places_during(link.to, during)
    :substitute => shelf.all_places()
    :left_on(_) => []
  }
}
