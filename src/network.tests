fn link(from: Size, to: Size, passage: Passage) -> Link {
  Link { from, to, passage, citation: Citation { file: Frozen.of("test"), line: 1 } }
}

// The plate is place 0.
fn all_paths(links: [Link], reach: Reach) -> Map<Size, List<Link>> {
  Network(5, links).paths_to(0, reach, [true; 5])
}

// Returns the places on the path from `source` to the plate.
fn stops(links: [Link], source: Size) -> List<Size>? {
  paths = all_paths(links, :contact)
  (try paths.get(source)).map(step => step.from)
}

test "ingredients are carried up through nested recipes, and never down" {
  links = [
    link(2, 1, :ingredient(none)),
    link(1, 0, :ingredient(none)),
    link(0, 3, :ingredient(none)),
  ]
  expect stops(links, 2) == [2, 1]
  expect stops(links, 3) is none
  expect all_paths(links, :ingredients).keys() == [0, 1, 2]
}

test "a search passes only through what its reach allows" {
  links = [
    link(1, 0, :substitute),
    link(2, 0, :alternative(4, none)),
    link(3, 0, :picked_up(Period.at(5))),
  ]
  expect all_paths(links, :ingredients).keys() == [0]
  expect all_paths(links, :substitutes).keys() == [0, 1, 2]
  expect all_paths(links, :contact).keys() == [0, 1, 2, 3]
}

test "contact goes forward in time, or stays in the same minute" {
  expect stops([link(2, 1, :left_on(Period.at(9))), link(1, 0, :picked_up(Period.at(10)))], 2)
    == [2, 1]
  expect stops([link(2, 1, :left_on(Period.at(10))), link(1, 0, :picked_up(Period.at(10)))], 2)
    == [2, 1]
  expect stops([link(2, 1, :left_on(Period.at(11))), link(1, 0, :picked_up(Period.at(10)))], 2)
    is none
}

test "a chain is a path just if each link has a minute that's no earlier than the one before" {
  var periods = List<Period>()
  for start in 0..4 {
    for end in start..4 { periods.push(Period { start, end }) }
  }

  chain: List<Period> = [each(periods), each(periods), each(periods)]
  var minute = 0, is_in_time = true
  for period in chain {
    minute = max(minute, period.start)
    if minute > period.end { is_in_time = false }
  }

  links = [
    link(3, 2, :picked_up(chain[0])),
    link(2, 1, :left_on(chain[1])),
    link(1, 0, :picked_up(chain[2])),
  ]

  expect (stops(links, 3) is not none) == is_in_time
}

test "a longer path is followed if it allows a later time" {
  links = [
    link(1, 0, :picked_up(Period.at(10))),
    link(2, 0, :ingredient(none)),
    link(1, 2, :picked_up(Period.at(20))),
    link(3, 1, :left_on(Period.at(15))),
    link(4, 1, :left_on(Period.at(5))),
  ]

  expect stops(links, 3) == [3, 1, 2]
  expect stops(links, 4) == [4, 1]
}

test "foods that stand in for each other don't trap the search" {
  links = [link(1, 0, :ingredient(none)), link(2, 1, :substitute), link(1, 2, :substitute)]
  expect stops(links, 2) == [2, 1]
}
