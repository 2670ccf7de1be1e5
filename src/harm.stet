// What must never happen to a guest, in terms of the records alone. Nothing here is run, and only
// the proof knows of places and links. Foods, allergens and equipment are their names' keys.
import ./equipment { Log, has_contact, meets_uncleaned }
import ./findings { Kitchen, is_known_free }
import ./glossary { covers_claim }
import ./logs { are_recorded, is_cleaning, is_logged }
import ./network { Link, Minute }
import ./places { Places, defines }
import ./recipes { goes_into, is_linked, joins }
import ./records { Name, Record }

part proofs/harm

// Nothing that's ruled out, and nothing unknown, can get into the dish.
pub spec fn is_safe(records: [Record], dish: Text, ruled_out: Set<Text>) -> Bool {
  opaque
  every depth: u32 {
    not may_carry(records, ruled_out, dish, Int.max_value(), depth)
  }
}

// By the `deadline`, the food may have something in it that's ruled out or unknown, which has come
// through at most `depth` other foods.
spec fn may_carry(
  records: [Record],
  ruled_out: Set<Text>,
  food: Text,
  deadline: Minute,
  depth: Int,
) -> Bool {
  decreases depth

  if not is_declared_free(records, ruled_out, food) { return true }
  if any at: Minute { at <= deadline and uses_uncleaned(records, food, at) } { return true }
  if depth <= 0 { return false }
  any other: Text {
    (is_part(records, other, food) and may_carry(records, ruled_out, other, deadline, depth - 1))
      or any left: Minute {
        is_touched(records, other, left, food, deadline)
          and may_carry(records, ruled_out, other, left, depth - 1)
      }
  }
}

// The food is a recipe, or has a declaration that mentions nothing that's ruled out.
spec fn is_declared_free(records: [Record], ruled_out: Set<Text>, food: Text) -> Bool {
  opaque
  any record in records {
    defines(record.statement, food) and match record.statement {
      :recipe(_, _) => true
      :product(_, some(entries)) => every entry in entries {
        is_harmless(records, ruled_out, entry.allergen)
      }
      else => false
    }
  }
}

// Neither the allergen nor any of its members, at any depth, is ruled out.
spec fn is_harmless(records: [Record], ruled_out: Set<Text>, allergen: Name) -> Bool {
  any keys: Set<Text> {
    covers_claim(records, :free_of(allergen), keys) and every key in keys { not ruled_out.has(key) }
  }
}

// `other` is an ingredient of the food, or a substitute in it or for it.
spec fn is_part(records: [Record], other: Text, food: Text) -> Bool {
  any record in records { goes_into(record.statement, other, food) }
}

spec fn uses_uncleaned(records: [Record], food: Text, at: Minute) -> Bool {
  opaque
  any station: Text {
    is_used(records, station, food, at) and not is_cleaned(records, station, none, at)
  }
}

// `other` uses some equipment at the time `left`. The food uses it then or later, by the deadline,
// with no cleaning in between.
spec fn is_touched(
  records: [Record],
  other: Text,
  left: Minute,
  food: Text,
  deadline: Minute,
) -> Bool {
  opaque
  any station: Text {
    any at: Minute {
      left <= at <= deadline
        and is_used(records, station, other, left)
        and is_used(records, station, food, at)
        and not is_cleaned(records, station, left, at)
    }
  }
}

spec fn is_used(records: [Record], station: Text, food: Text, at: Minute) -> Bool {
  any record in records {
    record.statement is :use(minute, name, foods)
      and minute == at
      and name.key == station
      and any each in foods { each.key == food }
  }
}

// There's a cleaning after `from`, if there is one, and before `to`.
spec fn is_cleaned(records: [Record], station: Text, from: Minute?, to: Minute) -> Bool {
  any at: Minute {
    (from is none or (from is some(start) and start < at))
      and at < to
      and any record in records { is_cleaning(record, station, at) }
  }
}
