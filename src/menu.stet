// Lists the claims that the menu makes, each with its plate and all that it rules out.
import ./batches { Batches }
import ./citations { Citation }
import ./diets
import ./glossary { Glossary, is_ruled_out_by }
import ./minutes { serving_time }
import ./places { Places }
import ./records { Claim, Mistakes, Name, Record }

pub data MenuClaim {
  dish: Name,
  promise: Claim,
  plate: Size,
  ruled_out: Set<Text>,
  citation: Citation,
}

// The record is the `menu` line that makes this claim.
pub spec fn MenuClaim.is_made_by(self, record: Record) -> Bool {
  record.statement is :menu(dish, promises)
    and @dish == dish
    and promises.has(@promise)
    and @citation == record.citation
}

// If the record is a `menu` line, none of its claims is missing.
pub spec fn are_claims_kept(record: Record, claims: [MenuClaim]) -> Bool {
  if record.statement is :menu(_, promises) {
    every promise in promises {
      any each in claims { each.promise == promise and each.is_made_by(record) }
    }
  } else {
    true
  }
}

// The claim will be checked against its own dish, for all that its words rule out.
pub spec fn MenuClaim.is_faithful(
  self,
  records: [Record],
  places: Places,
  batches: Batches,
) -> Bool {
  opaque
  places.by_key.get(@dish.key) is some(food)
    and batches.place_at(food, serving_time) == @plate
    and is_ruled_out_by(records, @promise, @ruled_out)
    and if @promise is :diet(name) { diets.is_defined(records, name.key) }
}

pub fn menu_claims(
  records: [Record],
  places: Places,
  batches: Batches,
  glossary: Glossary,
) -> List<MenuClaim> {
  claim if succeeds {
    every record in records { are_claims_kept(record, result) }
  }

  claim if succeeds {
    every each in result {
      each.is_faithful(glossary.records, places, batches)
        and any record in records { each.is_made_by(record) }
    }
  }

  var claims = List<MenuClaim>()
  var mistakes = Mistakes {}
  for record in records {
    mistakes.collect(() => claims.append(claims_in(record, places, batches, glossary)))
  }

  mistakes.fail_if_any()
  claims
}

fn claims_in(
  record: Record,
  places: Places,
  batches: Batches,
  glossary: Glossary,
) -> List<MenuClaim> {
  claim if succeeds { are_claims_kept(record, result) }
  claim if succeeds {
    every each in result {
      each.is_faithful(glossary.records, places, batches) and each.is_made_by(record)
    }
  }

  :menu(dish, promises) = record.statement else return []
  promises.map(promise => MenuClaim {
    dish,
    promise,
    plate: batches.place_at(places.of(dish), serving_time),
    ruled_out: glossary.ruled_out_by(promise, record.citation),
    citation: record.citation,
  })
}
