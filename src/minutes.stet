// Times on the kitchen's own clock, which has no time zone: how they're read, printed and looked
// up.
import time

// Minutes since the start of 1970.
pub type Minute = Int

// Every plate is served after the whole log.
pub const serving_time: Minute = Int.max_value()

// The minutes from `start` through `end`.
pub data Period { start: Minute, end: Minute } where start <= end

pub const all_times = Period { start: Int.min_value(), end: Int.max_value() }

pub fn Period.at(minute: Minute) -> Period { Period { start: minute, end: minute } }

pub spec fn Period.has(self, minute: Minute) -> Bool { @start <= minute <= @end }

pub fn parse_minute(date: Str, clock: Str) -> Minute? {
  if clock.size != "HH:MM".size { return none }
  moment = (try time.Date.parse(date)).at(try time.TimeOfDay.parse(clock))
  moment.seconds() / 60
}

fn moment_of(minute: Minute) -> Moment { Moment.from_seconds(minute * 60) }

pub fn date_of(minute: Minute) -> time.Date { time.date(moment_of(minute)) }

pub fn clock_of(minute: Minute) -> Text {
  clock = time.time_of_day(moment_of(minute))
  "{clock.hour.zero_pad(2)}:{clock.minute.zero_pad(2)}"
}

pub spec fn is_in_order(times: [Minute]) -> Bool {
  every i in 0..times.size {
    every j in i..times.size { times[i] <= times[j] }
  }
}

pub fn count_before(sorted: [Minute], minute: Minute) -> Size {
  proved require is_in_order(sorted)

  claim result <= sorted.size
  claim every i, each in sorted { (each < minute) == (i < result) }

  sorted.partition_point(each => each < minute)
}

pub fn distinct_in_order(times: [Minute]) -> List<Minute> {
  claim result.size <= times.size and result.is_sorted()
  claim every minute: Minute { result.has(minute) == times.has(minute) }

  var sorted = times.sorted()
  sorted.dedup()
  sorted
}
