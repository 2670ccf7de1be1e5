// Turns the log of a piece of equipment into links. Each stretch from one cleaning to the next is a
// place of its own, so nothing that's left in one stretch can be picked up in another.
import ./citations { Citation }
import ./findings { Place }
import ./minutes { Minute, Period, count_before, distinct_in_order }
import ./network { Link }

// `foods` are places.
pub data Use { during: Period, foods: List<Size>, citation: Citation }
pub data Cleaning { at: Minute, citation: Citation }

pub data Log {
  name: Text,
  citation: Citation,
  uses: List<Use> = [],
  cleanings: List<Cleaning> = [],
}

// A cleaning comes after `from`, if there is one, and before `to`.
pub spec fn Log.is_cleaned(self, from: Minute?, to: Minute) -> Bool {
  any cleaning in @cleanings {
    (from is none or (from is some(start) and start < cleaning.at)) and cleaning.at < to
  }
}

// What's left on the equipment in some minute of `left` is still there in some minute of `picked`.
pub spec fn Log.lingers(self, left: Period, picked: Period) -> Bool {
  left.start <= picked.end and not @is_cleaned(left.end, picked.start)
}

// The link cites this use, and leads to or from one of its foods at its time.
pub spec fn Use.gives(self, link: Link) -> Bool {
  link.citation == @citation and match link.passage {
    :left_on(period) => period == @during and @foods.has(link.from)
    :picked_up(period) => period == @during and @foods.has(link.to)
    else => false
  }
}

// The end of a link that's a piece of equipment.
pub spec fn equipment_end(link: Link) -> Size {
  if link.passage is :left_on(_) { link.to } else { link.from }
}

// What the food `from` leaves somewhere at one time, the food `to` picks up there at another.
pub spec fn has_contact(links: [Link], from: Size, left: Period, to: Size, picked: Period) -> Bool {
  any first in links {
    first.from == from and first.passage == :left_on(left) and any second in links {
      second.from == first.to and second.to == to and second.passage == :picked_up(picked)
    }
  }
}

pub spec fn meets_uncleaned(places: [Place], links: [Link], food: Size, during: Period) -> Bool {
  any link in links {
    link.to == food
      and link.passage == :picked_up(during)
      and link.from < places.size
      and places[link.from].contents is :uncleaned
  }
}

// Every use reaches every later one that no cleaning keeps apart from it, and every use before the
// first cleaning meets the unknown.
pub spec fn Log.is_traced(self, places: [Place], links: [Link]) -> Bool {
  opaque
  every later in @uses {
    every to in later.foods {
      (@is_cleaned(none, later.during.start) or meets_uncleaned(places, links, to, later.during))
        and every earlier in @uses {
          every from in earlier.foods {
            if @lingers(earlier.during, later.during) {
              has_contact(links, from, earlier.during, to, later.during)
            }
          }
        }
    }
  }
}

// Nothing stays on the equipment through a cleaning, not even what's unknown in its `first_place`.
spec fn Log.stops_at_cleanings(self, links: [Link], first_place: Int) -> Bool {
  every first in links {
    equipment_end(first) >= first_place
      and first.time() is some(earlier)
      and (equipment_end(first) != first_place or not @is_cleaned(none, earlier.start))
      and every second in links {
        if second.time() is some(later) and @is_cleaned(earlier.end, later.start) {
          equipment_end(first) != equipment_end(second)
        }
      }
  }
}

pub fn Log.add_contact(self, edit places: List<Place>, edit links: List<Link>) {
  claim (old places).is_prefix_of(places) and (old links).is_prefix_of(links)
  claim @is_traced(places, links)
  claim @stops_at_cleanings(links[(old links).size..], (old places).size)
  claim every link in links {
    (old links).has(link) or any use in @uses { use.gives(link) }
  }

  first_place = places.size
  places.push(Place { name: @name, contents: :uncleaned, citation: @citation })
  places.grow_by(@cleanings.size, Place { name: @name, contents: :cleaned, citation: @citation })
  added = @contact_links(first_place)
  links.append(added)
}

// The stretches are the places from `first_place` on.
fn Log.contact_links(self, first_place: Size) -> List<Link> {
  // Every food of every use leaves traces and picks them up, and there are no other links.
  claim every use in @uses {
    any place: Int { use.touches(result, place) }
  }

  claim every link in result {
    any use in @uses { use.gives(link) }
  }

  claim @stops_at_cleanings(result, first_place)
  claim every link in result { equipment_end(link) <= first_place + @cleanings.size }

  // Nothing but a cleaning keeps a use from an earlier one, or from the first stretch.
  claim every later in @uses {
    (@is_cleaned(none, later.during.start) or later.touches(result, first_place))
      and every earlier in @uses {
        if @lingers(earlier.during, later.during) {
          any place: Int {
            earlier.touches(result, place) and later.touches(result, place)
          }
        }
      }
  }

  // With the latest use first, a search needn't come back to a food for a later deadline.
  uses = @uses.sorted_by(use => -use.during.end)
  times = uses.map(use => use.during)
  cleaning_times = @cleanings.map(each => each.at)
  ranges = stretches(times, cleaning_times)
  prove every i, earlier in uses {
    every j, later in uses {
      (ranges[i].last < ranges[j].first) == @is_cleaned(earlier.during.end, later.during.start)
    }
  }

  prove every i, use in uses { (ranges[i].first > 0) == @is_cleaned(none, use.during.start) }

  var links = List<Link>()
  for index, use in uses {
    invariant every link in links {
      any i in 0..index {
        uses[i].gives(link)
          and ranges[i].first <= equipment_end(link) - first_place <= ranges[i].last
      }
    }

    invariant every i in 0..index {
      every place in first_place + ranges[i].first..=first_place + ranges[i].last {
        uses[i].touches(links, place)
      }
    }

    StretchRange { first, last } = ranges[index]
    links.append(use.links(first_place + first, first_place + last))
  }

  prove every i, use in uses { use.touches(links, first_place + ranges[i].first) }

  // Two uses that no cleaning keeps apart share the later of their first stretches.
  prove every i, earlier in uses {
    every j, later in uses {
      if @lingers(earlier.during, later.during) {
        earlier.touches(links, first_place + max(ranges[i].first, ranges[j].first))
          and later.touches(links, first_place + max(ranges[i].first, ranges[j].first))
      }
    }
  }

  links
}

// Each of the use's foods leaves traces at this place, and picks them up there.
spec fn Use.touches(self, links: [Link], place: Int) -> Bool {
  every food in @foods {
    (any link in links {
      link.from == food and link.to == place and link.passage == :left_on(@during)
    })
      and any link in links {
        link.from == place and link.to == food and link.passage == :picked_up(@during)
      }
  }
}

// Links the use to each of the places from `first` through `last`.
fn Use.links(self, first: Size, last: Size) -> List<Link> {
  claim every place in first..=last { @touches(result, place) }
  claim every link in result { @gives(link) and first <= equipment_end(link) <= last }

  var links = List<Link>()
  for place in first..last + 1 { links.append(@links_at(place)) }

  links
}

fn Use.links_at(self, place: Size) -> List<Link> {
  claim @touches(result, place)
  claim every link in result { @gives(link) and equipment_end(link) == place }

  @foods.flat_map(food => [
    Link { from: food, to: place, passage: :left_on(@during), citation: @citation },
    Link { from: place, to: food, passage: :picked_up(@during), citation: @citation },
  ])
}

// The stretches in which a use begins and ends. They differ if there's a cleaning in any of its
// minutes, and the use is then on both sides of it. That goes for its first minute and its last
// too, since either could have come first.
data StretchRange { first: Size, last: Size }

// Returns the stretches of each use. Stretch 0 is the time before the first cleaning, and the
// cleanings of one minute count as one. Neither list has to be in order.
fn stretches(uses: [Period], cleanings: [Minute]) -> List<StretchRange> {
  claim result.size == uses.size
  claim every range in result { range.first <= range.last <= cleanings.size }
  claim every i, earlier in uses {
    every j, later in uses {
      (result[i].last < result[j].first)
        == any cleaning in cleanings { earlier.end < cleaning < later.start }
    }
  }

  claim every i, earlier in uses {
    every j, later in uses {
      if earlier == later {
        result[i] == result[j]
      } else if earlier.end < later.start {
        result[i].last <= result[j].first
      }
    }
  }

  claim every i, use in uses {
    (result[i].first > 0) == any cleaning in cleanings { cleaning < use.start }
  }

  sorted = distinct_in_order(cleanings)
  ranges = uses.map(use => StretchRange {
    first: count_before(sorted, use.start),
    last: count_before(sorted, use.end + 1),
  })

  // Stretch `k` ends with the cleaning `sorted[k]`.
  prove every i, use in uses {
    every k, cleaning in sorted {
      (cleaning < use.start) == (k < ranges[i].first)
        and (cleaning <= use.end) == (k < ranges[i].last)
    }
  }

  prove every i, earlier in uses {
    every j, later in uses {
      if ranges[i].last < ranges[j].first {
        sorted.get(ranges[i].last) is some(cleaning)
          and cleanings.has(cleaning)
          and earlier.end < cleaning < later.start
      }
    }
  }

  prove every i, use in uses {
    if ranges[i].first > 0 {
      sorted.get(0) is some(cleaning) and cleanings.has(cleaning) and cleaning < use.start
    }
  }

  ranges
}

expect stretches([5, 15, 16, 25].map(Period.at), [20, 10])
  == [0, 1, 1, 2].map(at => StretchRange { first: at, last: at })

expect stretches([25, 5].map(Period.at), []) == [StretchRange { first: 0, last: 0 }; 2]

// The cleaning at 20 may have come before the use at 20, or after it.
expect stretches([15, 20, 25].map(Period.at), [10, 20]) == [
  StretchRange { first: 1, last: 1 },
  StretchRange { first: 1, last: 2 },
  StretchRange { first: 2, last: 2 },
]

expect stretches([Period { start: 10, end: 30 }], [9, 10, 20, 20, 30, 31])
  == [StretchRange { first: 1, last: 4 }]
