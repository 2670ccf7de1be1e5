// What it means for the glossary to hold just what the records say.
part of glossary

spec fn has_key(lists: Map<Text, List<Text>>, name: Text, key: Text) -> Bool {
  lists.get(name) is some(keys) and keys.has(key)
}

spec fn Lists.agrees_with(self, records: [Record]) -> Bool {
  (every name, _ in @diets { is_defined(records, name) }) and every name: Text {
    every key: Text {
      is_in_group(records, key, name) == has_key(@members, name, key)
        and is_in_diet(records, key, name) == has_key(@diets, name, key)
    }
  }
}
