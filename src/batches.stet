// Works out from the `make` and `discard` lines which batches are on hand at each time.
import ./places { Places }
import ./records { Mistake, Record, check_each }

// If such a name were misspelled and passed over, the real food would miss a batch.
pub fn check_names(records: [Record], places: Places) {
  made = Set.of(records.filter_map(record => {
    if record.statement is :make(_, name, _) { name.key } else { none }
  }))

  check_each(records, record => {
    citation = record.citation
    match record.statement {
      :make(_, name, _) if not places.has_recipe(name) => fail Mistake {
        citation,
        message: "\"{name.text}\" has no `recipe` line",
      }
      :discard(_, names) => for name in names {
        if not made.has(name.key) {
          fail Mistake { citation, message: "\"{name.text}\" has no `make` line" }
        }
      }
      else => {}
    }
  })
}
