// Warns of what the records can't show, where that may make a claim look supported. These notes
// change no verdict.
import time
import ./network { Minute }
import ./records { Record, Statement }

// The records can't show that a recipe changed from one day to the next.
pub fn dates_note(records: [Record]) -> Text? {
  times = records.flat_map(record => cooking_times(record.statement))
  earliest = date_of(try times.min())
  latest = date_of(try times.max())
  if earliest == latest { return none }

  has_makes = records.any(record => record.statement is :make(_, _, _))
  has_lists = records.any(record => record.statement is :make(_, _, some(_)) | :add(_, _, _))
  subject = if has_makes { "uses and batches" } else { "uses" }
  exception = if has_lists { ", except for batches with their own ingredients" } else { "" }
  "{subject} from {earliest} to {latest} are all read with the same recipes and declarations{exception}"
}

// A cleaning or a discard means the same whatever the recipes are.
fn cooking_times(statement: Statement) -> List<Minute> {
  match statement {
    :use(during, _, _) => [during.start, during.end]
    :make(at, _, _) | :add(at, _, _) => [at]
    else => []
  }
}

fn date_of(minute: Minute) -> time.Date { time.date(Moment.from_seconds(minute * 60)) }
