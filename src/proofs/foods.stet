// Why a stray name is never taken for a food.
part of foods

// By induction along the search, since each key is named by a record or replaces an earlier one.
proof fn none_is_stray(records: [Record], keys: Set<Text>, found: [Text], count: Int) {
  require 0 <= count <= found.size, are_stray(records, keys)
  require every at, key in found {
    (any record in records { names_food(record.statement, key) })
      or any earlier in 0..at { may_replace(records, key, found[earlier]) }
  }

  decreases count
  claim every at in 0..count { not keys.has(found[at]) }

  if count > 0 { none_is_stray(records, keys, found, count - 1) }
}
