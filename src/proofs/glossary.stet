// Why the glossary holds just what the records say.
part of glossary

spec fn is_listed(lists: Map<Text, List<Text>>, name: Text, key: Text) -> Bool {
  lists.get(name) is some(keys) and keys.has(key)
}

spec fn Lists.agrees_with(self, records: [Record]) -> Bool {
  every name: Text {
    every key: Text {
      is_in_group(records, key, name) == is_listed(@members, name, key)
        and is_in_diet(records, key, name) == is_listed(@diets, name, key)
    }
  }
}

// The lists grow by what the next record says, and by nothing else.
proof fn one_more_record(records: [Record], at: Int) {
  require 0 <= at < records.size
  claim every name: Text {
    every key: Text {
      is_in_group(records[..at + 1], key, name)
          == (is_in_group(records[..at], key, name) or is_in_group([records[at]], key, name))
        and is_in_diet(records[..at + 1], key, name)
          == (is_in_diet(records[..at], key, name) or is_in_diet([records[at]], key, name))
    }
  }
}
