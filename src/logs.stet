// Sorts the uses and the cleanings by their piece of equipment.
import ./equipment { Cleaning, Log, Use }
import ./minutes { Minute }
import ./places { Places }
import ./records { Mistake, Mistakes, Name, Record }

pub spec fn has_use(records: [Record]) -> Bool {
  any record in records { record.statement is :use(_, _, _) }
}

pub spec fn says_none_used(records: [Record]) -> Bool {
  any record in records { record.statement is :no_equipment_used }
}

// The record logs this use of the equipment `key`, with all of its foods.
pub spec fn is_use_of(use: Use, record: Record, key: Text, places: Places) -> Bool {
  record.statement is :use(during, name, names)
    and name.key == key
    and use.during == during
    and use.citation == record.citation
    and use.foods.size == names.size
    and every i, food in names { places.by_key.get(food.key) == use.foods[i] }
}

pub spec fn is_cleaning(record: Record, key: Text, at: Minute) -> Bool {
  record.statement is :clean(minute, name) and name.key == key and minute == at
}

// If the record is a use or a cleaning, it's in its equipment's log.
pub spec fn is_logged(record: Record, logs: Map<Text, Log>, places: Places) -> Bool {
  match record.statement {
    :use(_, name, _) => logs.get(name.key) is some(log)
      and any use in log.uses { is_use_of(use, record, name.key, places) }
    :clean(at, name) => logs.get(name.key) is some(log)
      and any cleaning in log.cleanings { cleaning.at == at }
    else => true
  }
}

// The logs have no use and no cleaning that isn't in the records.
pub spec fn are_recorded(logs: Map<Text, Log>, records: [Record], places: Places) -> Bool {
  every key, log in logs {
    (every use in log.uses {
      any record in records { is_use_of(use, record, key, places) }
    })
      and every cleaning in log.cleanings {
        any record in records { is_cleaning(record, key, cleaning.at) }
      }
  }
}

// If `no equipment used` could linger in a standing file, it would hide a forgotten log.
pub fn check_none_used(records: [Record]) {
  claim fails == (has_use(records) and says_none_used(records))

  use = records.first_where(record => record.statement is :use(_, _, _)) else return
  message = "`no equipment used` can't stand beside the `use` line at {use.citation}"
  denials = records.filter(record => record.statement is :no_equipment_used)
  if not denials.is_empty() {
    fail Mistakes { all: denials.map(denial => Mistake { citation: denial.citation, message }) }
  }
}

// Returns a log for each piece of equipment, by the key of its name.
pub fn equipment_logs(records: [Record], places: Places) -> Map<Text, Log> {
  claim are_recorded(result, records, places)
  claim every record in records { is_logged(record, result, places) }

  var logs = empty_logs(records)
  for record in records { add_entry(edit logs, record, places) }

  logs
}

fn empty_logs(records: [Record]) -> Map<Text, Log> {
  claim every _, log in result { log.uses.is_empty() and log.cleanings.is_empty() }

  var logs = Map<Text, Log>()
  for record in records {
    :equipment(names) = record.statement else continue
    for name in names {
      logs[name.key] = Log { name: name.text, citation: record.citation }
    }
  }

  logs
}

fn add_entry(edit logs: Map<Text, Log>, record: Record, places: Places) {
  claim every records: List<Record> {
    if records.has(record) and are_recorded(old logs, records, places) {
      are_recorded(logs, records, places)
    }
  }

  claim is_logged(record, logs, places)
  claim every other: Record {
    if is_logged(other, old logs, places) { is_logged(other, logs, places) }
  }

  citation = record.citation
  match record.statement {
    :use(during, name, food_names) => {
      used = food_names.map(food => places.of(food))
      log_of(edit logs, name).uses.push(Use { during, foods: used, citation })
    }
    :clean(at, name) => log_of(edit logs, name).cleanings.push(Cleaning { at, citation })
    else => {}
  }
}

fn log_of(edit logs: Map<Text, Log>, name: Name) -> edit Log {
  logs.get(name.key) else panic("equipment that isn't listed has been refused")
}
