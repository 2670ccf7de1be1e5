// Refuses a use, a cleaning or a kitchen-wide substitute that names a food or a piece of equipment
// which the kitchen doesn't have. If such a name were misspelled and taken for a new one, the real
// one would miss what the record says about it.
import ./citations { Citation }
import ./foods { are_stray }
import ./records { Mistake, Mistakes, Name, Record, Statement }

// The statement has this key as a food in the log, or as one that has a substitute.
spec fn refers_to(statement: Statement, key: Text) -> Bool {
  match statement {
    :substitute(name, _) => name.key == key
    :use(_, _, names) => any name in names { name.key == key }
    else => false
  }
}

spec fn are_among(statement: Statement, keys: Set<Text>) -> Bool {
  every key: Text {
    if refers_to(statement, key) { keys.has(key) }
  }
}

pub spec fn has_no_stray(records: [Record], statement: Statement) -> Bool {
  every keys: Set<Text> {
    if are_stray(records, keys) {
      every key in keys { not refers_to(statement, key) }
    }
  }
}

pub fn check_names(records: [Record]) {
  claim if succeeds {
    every record in records { has_no_stray(records, record.statement) }
  }

  in_use = foods.in_use(records)
  listed = listed_equipment(records)
  var mistakes = Mistakes {}
  for done, record in records {
    invariant if mistakes.is_empty() {
      every earlier in records[..done] { are_among(earlier.statement, in_use) }
    }

    mistakes.collect(() => {
      check_foods(record, in_use)
      check_equipment(record, listed)
    })
  }

  mistakes.fail_if_any()
}

fn check_foods(record: Record, keys: Set<Text>) {
  claim succeeds == are_among(record.statement, keys)

  match record.statement {
    :substitute(name, _) => check_food(name, record.citation, keys)
    :use(_, _, names) => for name in names { check_food(name, record.citation, keys) }
    else => {}
  }
}

fn check_food(name: Name, citation: Citation, keys: Set<Text>) {
  if keys.has(name.key) { return }
  fail Mistake { citation, message: "\"{name.text}\" isn't a product, a recipe or an ingredient" }
}

fn listed_equipment(records: [Record]) -> Set<Text> {
  var keys = Set<Text>()
  for record in records {
    if record.statement is :equipment(names) { keys.extend(names.map(name => name.key)) }
  }

  keys
}

fn check_equipment(record: Record, keys: Set<Text>) {
  :use(_, name, _) | :clean(_, name) = record.statement else return
  if keys.has(name.key) { return }
  fail Mistake {
    citation: record.citation,
    message: "\"{name.text}\" isn't in an `equipment` line",
  }
}
