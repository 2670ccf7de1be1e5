// Checks the names of the diets. If a misspelled name were taken for another diet, the real one
// would rule out too little.
import ./records { Mistake, Mistakes, Record, Statement }

// The statement is a `diets` line that has this key.
spec fn lists(statement: Statement, key: Text) -> Bool {
  statement is :diets(names) and any name in names { name.key == key }
}

// The statement is a `diet` line for this key.
spec fn defines(statement: Statement, key: Text) -> Bool {
  statement is :diet(name, _) and name.key == key
}

pub spec fn is_listed(records: [Record], key: Text) -> Bool {
  any record in records { lists(record.statement, key) }
}

pub spec fn is_defined(records: [Record], key: Text) -> Bool {
  any record in records { defines(record.statement, key) }
}

// The `diets` lines and the `diet` lines have to name the same diets.
pub fn check_names(records: [Record]) {
  claim succeeds == every key: Text { is_listed(records, key) == is_defined(records, key) }

  var listed = Set<Text>(), defined = Set<Text>()
  for done, record in records {
    invariant every key: Text {
      listed.has(key) == is_listed(records[..done], key)
        and defined.has(key) == is_defined(records[..done], key)
    }

    match record.statement {
      :diets(names) => listed.extend(names.map(name => name.key))
      :diet(name, _) => defined.add(name.key)
      else => {}
    }
  }

  var mistakes = Mistakes {}
  for done, record in records {
    invariant if mistakes.is_empty() {
      every earlier in records[..done] { is_matched(earlier.statement, listed, defined) }
    }

    mistakes.collect(() => check_line(record, listed, defined))
  }

  mistakes.fail_if_any()
}

// What the statement lists is defined, and what it defines is listed.
spec fn is_matched(statement: Statement, listed: Set<Text>, defined: Set<Text>) -> Bool {
  every key: Text {
    (if lists(statement, key) { defined.has(key) })
      and if defines(statement, key) { listed.has(key) }
  }
}

fn check_line(record: Record, listed: Set<Text>, defined: Set<Text>) {
  claim succeeds == is_matched(record.statement, listed, defined)

  citation = record.citation
  match record.statement {
    :diets(names) => for name in names {
      if not defined.has(name.key) {
        fail Mistake { citation, message: "\"{name.text}\" has no `diet` line" }
      }
    }
    :diet(name, _) if not listed.has(name.key) => fail Mistake {
      citation,
      message: "\"{name.text}\" isn't in a `diets` line",
    }
    else => {}
  }
}
