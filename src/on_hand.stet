// What "on hand" means, in terms of the records alone. Nothing here is run: it's what the claims
// hold batches.stet to. Foods are their names' keys.
import ./minutes { Minute, Period }
import ./records { Record }

// An addition doesn't count, as it starts no batch and cancels no discard.
pub spec fn is_made(records: [Record], food: Text, at: Minute) -> Bool {
  any record in records {
    record.statement is :intake(intake)
      and intake.kind == :make
      and intake.at == at
      and intake.food.key == food
  }
}

pub spec fn is_discarded(records: [Record], food: Text, at: Minute) -> Bool {
  any record in records {
    record.statement is :discard(minute, names)
      and minute == at
      and any name in names { name.key == food }
  }
}

pub spec fn has_batches(records: [Record], food: Text) -> Bool {
  any at: Minute { is_made(records, food, at) }
}

// A discard that counts comes in the minute `from` or later, and before the minute `to`.
pub spec fn is_gone(records: [Record], food: Text, from: Minute, to: Minute) -> Bool {
  any at: Minute {
    from <= at < to and is_discarded(records, food, at) and not is_made(records, food, at)
  }
}

// A batch of the food is made in the minute `made`, and is on hand in the minute `at`.
pub spec fn is_on_hand(records: [Record], food: Text, made: Minute, at: Minute) -> Bool {
  is_made(records, food, made) and made <= at and not is_gone(records, food, made, at)
}

pub spec fn has_any_on_hand(records: [Record], food: Text, at: Minute) -> Bool {
  any made: Minute { is_on_hand(records, food, made, at) }
}

// A use that names the food has the batch that's made in the minute `made`, if that's on hand in
// any of its minutes. With none, it has the food as it's written, if that has no batches.
pub spec fn is_in_use(records: [Record], food: Text, made: Minute?, during: Period) -> Bool {
  opaque
  minute = made else return not has_batches(records, food)
  any at: Minute { during.has(at) and is_on_hand(records, food, minute, at) }
}

// A food with no `make` line is always there.
pub spec fn is_available(records: [Record], food: Text, at: Minute) -> Bool {
  not has_batches(records, food) or has_any_on_hand(records, food, at)
}
