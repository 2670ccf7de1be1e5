// Turns the log of a piece of equipment into links. Each stretch from one cleaning to the next is a
// place of its own, so nothing that's left in one stretch can be picked up in another.
import ./citations { Citation }
import ./findings { Place }
import ./network { Link, Minute }

// `foods` are places.
pub data Use { at: Minute, foods: List<Size>, citation: Citation }
pub data Cleaning { at: Minute, citation: Citation }

pub data Log {
  name: Text,
  citation: Citation,
  uses: List<Use> = [],
  cleanings: List<Cleaning> = [],
}

pub fn Log.add_contact(self, edit places: List<Place>, edit links: List<Link>) {
  first_place = places.size
  places.push(Place { name: @name, contents: :uncleaned, citation: @citation })
  places.grow_by(@cleanings.size, Place { name: @name, contents: :cleaned, citation: @citation })

  // With the latest use first, a search needn't come back to a food for a later deadline.
  uses = @uses.sorted_by(use => -use.at)
  for index, stretch in stretches(uses.map(use => use.at), @cleanings.map(each => each.at)) {
    Use { at, foods, citation } = uses[index]
    place = first_place + stretch
    for food in foods {
      links.push(Link { from: food, to: place, passage: :left_on(at), citation })
      links.push(Link { from: place, to: food, passage: :picked_up(at), citation })
    }
  }
}

pub fn notes(logs: [Log]) -> List<Text> {
  if logs.all(log => log.uses.is_empty()) {
    return ["no use of equipment is recorded, so no contact was traced"]
  }

  logs.flat_map(log => log.notes())
}

fn Log.notes(self) -> List<Text> {
  if @uses.is_empty() { return ["no use of {@name} is recorded ({@citation})"] }
  busy = Set.of(@uses.map(use => use.at))
  @cleanings
    .filter(cleaning => busy.has(cleaning.at))
    .map(
      cleaning => "a cleaning of {@name} doesn't count, as it's in the same minute as a use ({cleaning.citation})"
    )
}

// A cleaning in the same minute as a use doesn't count, since either could have come first.
pub spec fn is_clean_between(uses: [Minute], cleanings: [Minute], from: Int, to: Int) -> Bool {
  any cleaning in cleanings { from < cleaning < to and not uses.has(cleaning) }
}

// Returns the stretch of each use. Stretch 0 is the time before the first cleaning. Neither list
// has to be in order.
pub fn stretches(uses: [Minute], cleanings: [Minute]) -> List<Size> {
  claim result.size == uses.size and every stretch in result { stretch <= cleanings.size }
  claim every i, earlier in uses {
    every j, later in uses {
      if earlier <= later {
        (result[i] != result[j]) == is_clean_between(uses, cleanings, earlier, later)
      }
    }
  }

  claim every i, use in uses {
    (result[i] > 0) == any cleaning in cleanings { cleaning < use and not uses.has(cleaning) }
  }

  busy = Set.of(uses)
  counted = cleanings.filter(cleaning => not busy.has(cleaning)).sorted()
  prove every cleaning in counted { cleanings.has(cleaning) and not uses.has(cleaning) }
  prove every cleaning in cleanings { uses.has(cleaning) or counted.has(cleaning) }
  found = uses.map(use => count_before(counted, use))
  prove every i, use in uses {
    if found[i] > 0 {
      counted[found[i] - 1] < use and cleanings.has(counted[found[i] - 1])
    }
  }

  found
}

fn count_before(sorted: [Minute], minute: Minute) -> Size {
  proved require every i in 0..sorted.size {
    every j in i..sorted.size { sorted[i] <= sorted[j] }
  }

  claim result <= sorted.size
  claim every i, each in sorted { (each < minute) == (i < result) }

  sorted.partition_point(each => each < minute)
}

expect stretches([5, 15, 16, 25], [20, 10]) == [0, 1, 1, 2]
expect stretches([25, 5], []) == [0, 0]

// The cleaning at 20 may have come before the use at 20, or after it.
expect stretches([15, 20, 25], [10, 20]) == [1, 1, 1]
