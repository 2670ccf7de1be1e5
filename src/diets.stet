// Checks the names of the diets. If a misspelled name were taken for another diet, the real one
// would rule out too little.
import ./records { Record, Statement }

// The statement is a `diets` line that has this key.
spec fn lists(statement: Statement, key: Text) -> Bool {
  statement is :diets(names) and any name in names { name.key == key }
}

// The statement is a `diet` line for this key.
spec fn defines(statement: Statement, key: Text) -> Bool {
  statement is :diet(name, _) and name.key == key
}

pub spec fn is_listed(records: [Record], key: Text) -> Bool {
  any record in records { lists(record.statement, key) }
}

pub spec fn is_defined(records: [Record], key: Text) -> Bool {
  any record in records { defines(record.statement, key) }
}
