// What must never happen to a guest, in terms of the records alone. Nothing here is run, and only
// the proof knows of places and links. Foods, allergens and equipment are their names' keys.
import ./batches { Batches }
import ./equipment { Log, has_contact, meets_uncleaned }
import ./findings { Kitchen, is_known_free }
import ./glossary { covers_claim }
import ./logs { are_recorded, is_cleaning, is_logged }
import ./minutes { Minute, Period, serving_time }
import ./network { Link }
import ./on_hand { has_any_on_hand, is_in_use, is_on_hand }
import ./places { Places, defines }
import ./recipes {
  are_batches_linked, goes_into, goes_into_batch, has_link_at, has_links_for, joins,
}
import ./records { Name, Record }
import ./routes { are_routed, ends_at, starts_at }

part proofs/harm

// The batch of a food that's made in the minute `made`. With none, it's the food as its `product`
// or `recipe` line has it.
data Portion { food: Text, made: Minute? }

// The food's name means this portion in that minute.
spec fn is_meant(records: [Record], portion: Portion, at: Minute) -> Bool {
  opaque
  if portion.made is some(made) {
    is_on_hand(records, portion.food, made, at)
  } else {
    not has_any_on_hand(records, portion.food, at)
  }
}

// Nothing that's ruled out, and nothing unknown, can get into the dish.
pub spec fn is_safe(records: [Record], dish: Text, ruled_out: Set<Text>) -> Bool {
  opaque
  every portion: Portion {
    every depth: u32 {
      if portion.food == dish and is_meant(records, portion, serving_time) {
        not may_carry(records, ruled_out, portion, serving_time, depth)
      }
    }
  }
}

// By the `deadline`, the portion may have something in it that's ruled out or unknown, which has
// come through at most `depth` other portions.
spec fn may_carry(
  records: [Record],
  ruled_out: Set<Text>,
  portion: Portion,
  deadline: Minute,
  depth: Int,
) -> Bool {
  decreases depth

  if not is_declared_free(records, ruled_out, portion.food) { return true }
  if any at: Minute { at <= deadline and uses_uncleaned(records, portion, at) } { return true }
  if depth <= 0 { return false }
  any other: Portion {
    (is_part(records, other, portion) and may_carry(records, ruled_out, other, deadline, depth - 1))
      or any at: Minute {
        (is_taken_in(records, other, at, portion, deadline)
            or is_touched(records, other, at, portion, deadline))
          and may_carry(records, ruled_out, other, at, depth - 1)
      }
  }
}

// The food is a recipe, or has a declaration that mentions nothing that's ruled out.
spec fn is_declared_free(records: [Record], ruled_out: Set<Text>, food: Text) -> Bool {
  opaque
  any record in records {
    defines(record.statement, food) and match record.statement {
      :recipe(_, _) => true
      :product(_, some(entries)) => every entry in entries {
        is_harmless(records, ruled_out, entry.allergen)
      }
      else => false
    }
  }
}

// Neither the allergen nor any of its members, at any depth, is ruled out.
spec fn is_harmless(records: [Record], ruled_out: Set<Text>, allergen: Name) -> Bool {
  any keys: Set<Text> {
    covers_claim(records, :free_of(allergen), keys) and every key in keys { not ruled_out.has(key) }
  }
}

// `other` is a kitchen-wide substitute for the food, or is in a recipe that's read without a
// `make`. The time isn't known, so it may be any batch, as long as it's of another food.
spec fn is_part(records: [Record], other: Portion, portion: Portion) -> Bool {
  opaque
  (other.food != portion.food or other.made is none) and any record in records {
    goes_into(record.statement, other.food, portion.food)
      and (record.statement is :substitute(_, _) or portion.made is none)
  }
}

// The portion is a batch that's on hand at the time `at`, by the deadline, when a `make` or an
// addition puts `other` in its food.
spec fn is_taken_in(
  records: [Record],
  other: Portion,
  at: Minute,
  portion: Portion,
  deadline: Minute,
) -> Bool {
  opaque
  portion.made is some(made)
    and is_on_hand(records, portion.food, made, at)
    and at <= deadline
    and goes_into_batch(records, other.food, portion.food, at)
    and is_meant(records, other, at)
}

spec fn uses_uncleaned(records: [Record], portion: Portion, at: Minute) -> Bool {
  opaque
  any station: Text {
    is_used(records, station, portion, at) and not is_cleaned(records, station, none, at)
  }
}

// `other` uses some equipment at the time `left`. The portion uses it then or later, by the
// deadline, with no cleaning in between.
spec fn is_touched(
  records: [Record],
  other: Portion,
  left: Minute,
  portion: Portion,
  deadline: Minute,
) -> Bool {
  opaque
  any station: Text {
    any at: Minute {
      left <= at <= deadline
        and is_used(records, station, other, left)
        and is_used(records, station, portion, at)
        and not is_cleaned(records, station, left, at)
    }
  }
}

// The portion is in the equipment in this minute, which may be any minute of a long use.
spec fn is_used(records: [Record], station: Text, portion: Portion, at: Minute) -> Bool {
  any record in records {
    record.statement is :use(during, name, foods)
      and during.start <= at <= during.end
      and name.key == station
      and (any each in foods { each.key == portion.food })
      and is_in_use(records, portion.food, portion.made, during)
  }
}

// There's a cleaning after `from`, if there is one, and before `to`.
spec fn is_cleaned(records: [Record], station: Text, from: Minute?, to: Minute) -> Bool {
  any at: Minute {
    (from is none or (from is some(start) and start < at))
      and at < to
      and any record in records { is_cleaning(record, station, at) }
  }
}
