// The allergens, groups and diets that a kitchen tracks. Any other name is a mistake, since a
// misspelled allergen would match nothing, and so would seem to be absent.
import graph
import ./allergens { Allergen }
import ./citations { Citation }
import ./diets { is_defined }
import ./records { Claim, Mistake, Mistakes, Name, Record }

part proofs/glossary

// A `group` line puts the allergen `key` in `group`.
pub spec fn is_in_group(records: [Record], key: Text, group: Text) -> Bool {
  any record in records {
    record.statement is :group(name, members)
      and name.key == group
      and any member in members { member.key == key }
  }
}

// A `diet` line says that `diet` is free of the allergen `key`.
pub spec fn is_in_diet(records: [Record], key: Text, diet: Text) -> Bool {
  any record in records {
    record.statement is :diet(name, ruled_out)
      and name.key == diet
      and any each in ruled_out { each.key == key }
  }
}

// With each of its groups, the set has that group's members, and so their members too.
pub spec fn has_all_members(records: [Record], keys: Set<Text>) -> Bool {
  every group in keys {
    every key: Text {
      if is_in_group(records, key, group) { keys.has(key) }
    }
  }
}

pub spec fn covers_claim(records: [Record], menu_claim: Claim, keys: Set<Text>) -> Bool {
  has_all_members(records, keys) and match menu_claim {
    :free_of(allergen) => keys.has(allergen.key)
    :diet(diet) => every key: Text {
      if is_in_diet(records, key, diet.key) { keys.has(key) }
    }
  }
}

// The set has all that the claim rules out, and nothing else.
pub spec fn is_ruled_out_by(records: [Record], menu_claim: Claim, keys: Set<Text>) -> Bool {
  covers_claim(records, menu_claim, keys) and every other: Set<Text> {
    if covers_claim(records, menu_claim, other) {
      every key in keys { other.has(key) }
    }
  }
}

// The allergen covers just what a claim to be free of it would rule out.
pub spec fn is_allergen_of(records: [Record], name: Name, allergen: Allergen) -> Bool {
  allergen.name == name.key and any keys: Set<Text> {
    is_ruled_out_by(records, :free_of(name), keys) and allergen.covers == keys.keys()
  }
}

// All names are held as their keys.
type Lists {
  members: Map<Text, List<Text>> = Map(),  // has every allergen, whether or not it's a group
  diets: Map<Text, List<Text>> = Map(),
}

pub type Glossary { lists: Lists, pub readonly records: ProofOnly<List<Record>> }
  claim @lists.agrees_with(@records)

pub fn Glossary.new(records: [Record]) -> Glossary {
  claim if succeeds { result.records == records }

  Glossary { lists: Lists(records), records: proof_only(records) }
}

fn Lists.new(records: [Record]) -> Lists {
  claim if succeeds { result.agrees_with(records) }

  var lists = Lists {}
  for record in records {
    :allergens(names) = record.statement else continue
    for name in names { lists.members[name.key] = [] }
  }

  var mistakes = Mistakes {}
  for done, record in records {
    invariant if mistakes.is_empty() { lists.agrees_with(records[..done]) }

    mistakes.collect(() => lists.add(record))
  }

  mistakes.fail_if_any()
  lists
}

// A second line for a group or a diet adds to the first.
fn Lists.add(edit self, record: Record) {
  claim if succeeds {
    every name: Text {
      every key: Text {
        has_key(@members, name, key)
            == (has_key(old @members, name, key) or is_in_group([record], key, name))
          and has_key(@diets, name, key)
            == (has_key(old @diets, name, key) or is_in_diet([record], key, name))
      }
    }
  }

  claim every name, _ in @diets { (old @diets).has(name) or is_defined([record], name) }

  if record.statement is :group(name, members) {
    group = @key_of(name, record.citation)
    keys = members.map(member => @key_of(member, record.citation))
    @members.get_or_insert(group, []).append(keys)
  } else if record.statement is :diet(name, ruled_out) {
    keys = ruled_out.map(allergen => @key_of(allergen, record.citation))
    @diets.get_or_insert(name.key, []).append(keys)
  }
}

fn Lists.key_of(self, name: Name, citation: Citation) -> Text {
  if not @members.has(name.key) {
    fail Mistake { citation, message: "\"{name.text}\" isn't in an `allergens` line" }
  }

  name.key
}

fn Lists.groups_with(self, member: Text) -> List<Text> {
  @members.filter_map((group, members) => if members.has(member) { group } else { none })
}

// Returns these allergens along with their members, at any depth.
fn Glossary.covered_by(self, keys: [Text]) -> Set<Text> {
  claim has_all_members(@records, result) and every key in keys { result.has(key) }
  claim every other: Set<Text> {
    if has_all_members(@records, other) and (every key in keys { other.has(key) }) {
      every key in result { other.has(key) }
    }
  }

  // By Glossary's claim, a key with no list has no members.
  graph.reachable(keys, key => @lists.members.get(key) else [])
}

// Returns this allergen along with the groups that it's in, at any depth.
fn Glossary.counts_as(self, key: Text) -> List<Text> {
  graph.reachable([key], member => @lists.groups_with(member)).keys()
}

pub fn Glossary.allergen(self, name: Name, citation: Citation) -> Allergen {
  claim if succeeds { is_allergen_of(@records, name, result) }

  key = @lists.key_of(name, citation)
  Allergen { name: key, covers: @covered_by([key]).keys(), counts_as: @counts_as(key) }
}

pub fn Glossary.ruled_out_by(self, menu_claim: Claim, citation: Citation) -> Set<Text> {
  claim if succeeds { is_ruled_out_by(@records, menu_claim, result) }
  claim if succeeds and menu_claim is :diet(name) { is_defined(@records, name.key) }

  match menu_claim {
    :free_of(name) => @covered_by([@lists.key_of(name, citation)])
    :diet(name) => {
      keys = @lists.diets.get(name.key) else {
        message = "\"{name.text}\" isn't in a `diet` line, and doesn't begin with `free of`"
        fail Mistake { citation, message }
      }

      @covered_by(keys)
    }
  }
}
