// Looks up when each food is in each piece of equipment.
import ./equipment { Log }
import ./minutes { Minute, Period }

// The uses of one piece of equipment that name one food, in the order of their ends. `earliest` has
// the earliest start from each on, which saves going through them all for each batch.
pub type Stays { by_end: List<Period>, earliest: List<Minute> }
  claim @earliest.size == @by_end.size and every i in 0..@by_end.size {
    every j in i..@by_end.size {
      @by_end[i].end <= @by_end[j].end and @earliest[i] <= @by_end[j].start
    }
  }

fn Stays.new(periods: [Period]) -> Stays {
  claim every stay: Period { result.by_end.has(stay) == periods.has(stay) }

  by_end = periods.sorted_by(stay => stay.end)
  var earliest = by_end.map(stay => stay.start)
  for i in reverse 1..by_end.size { earliest[i - 1] = min(by_end[i - 1].start, earliest[i]) }

  Stays { by_end, earliest }
}

// Returns the first end among the stays that start no later than `start_by`, and end no earlier
// than `end_from`.
pub fn Stays.first_end(self, start_by: Minute, end_from: Minute) -> Minute? {
  claim if result is some(end) {
    any stay in @by_end {
      stay.start <= start_by and end_from <= stay.end and stay.end == end
    }
  }

  claim every stay in @by_end {
    if stay.start <= start_by and end_from <= stay.end { result is some(end) and end <= stay.end }
  }

  first = @by_end.partition_point(stay => stay.end < end_from)
  if (try @earliest.get(first)) > start_by { return none }
  @by_end[first..].first_where(stay => stay.start <= start_by)?.end
}

// One food's stays, by the index of their equipment's log.
pub type Whereabouts = Map<Size, Stays>

// Returns an item for each food's place.
pub fn whereabouts(logs: [Log], food_count: Size) -> List<Whereabouts> {
  var periods = Map<(Size, Size), List<Period>>()
  for station, log in logs {
    for use in log.uses {
      for food in use.foods { periods.get_or_insert((food, station), []).push(use.during) }
    }
  }

  var all = List.filled(food_count, Map<Size, Stays>())
  for (food, station), during in periods { all[food][station] = Stays(during) }

  all
}
