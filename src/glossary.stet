// The allergens, groups and diets that a kitchen tracks. Any other name is a mistake, since a
// misspelled allergen would match nothing, and so would seem to be absent.
import graph
import ./allergens { Allergen }
import ./citations { Citation }
import ./records { Claim, Mistake, Name, Record, check_each }

// All names are held as their keys.
pub type Glossary {
  members: Map<Text, List<Text>> = Map(),  // has every allergen, whether or not it's a group
  diets: Map<Text, List<Text>> = Map(),
}

pub fn Glossary.new(records: [Record]) -> Glossary {
  var glossary = Glossary {}
  for record in records {
    :allergens(names) = record.statement else continue
    for name in names { glossary.members[name.key] = [] }
  }

  check_each(records, record => glossary.add_list(record))
  glossary
}

// A second line for a group or a diet adds to the first.
fn Glossary.add_list(edit self, record: Record) {
  if record.statement is :group(name, members) {
    group = @key_of(name, record.citation)
    keys = members.map(member => @key_of(member, record.citation))
    @members.get_or_insert(group, []).append(keys)
  } else if record.statement is :diet(name, ruled_out) {
    keys = ruled_out.map(allergen => @key_of(allergen, record.citation))
    @diets.get_or_insert(name.key, []).append(keys)
  }
}

fn Glossary.key_of(self, name: Name, citation: Citation) -> Text {
  if not @members.has(name.key) {
    fail Mistake { citation, message: "\"{name.text}\" isn't in an `allergens` line" }
  }

  name.key
}

// Returns these allergens along with their members, at any depth.
fn Glossary.covered_by(self, keys: [Text]) -> Set<Text> {
  graph.reachable(keys, key => @members.get(key) else panic("every key comes from key_of"))
}

pub fn Glossary.allergen(self, name: Name, citation: Citation) -> Allergen {
  key = @key_of(name, citation)
  Allergen { name: key, covers: @covered_by([key]).keys() }
}

pub fn Glossary.ruled_out_by(self, menu_claim: Claim, citation: Citation) -> Set<Text> {
  match menu_claim {
    :free_of(name) => @covered_by([@key_of(name, citation)])
    :diet(name) => {
      keys = @diets.get(name.key) else {
        message = "\"{name.text}\" isn't in a `diet` line, and doesn't begin with `free of`"
        fail Mistake { citation, message }
      }

      @covered_by(keys)
    }
  }
}

// Points out each `diet` line that no claim uses. It may be a misspelled addition to another diet,
// which would then rule out too little.
pub fn notes(records: [Record]) -> List<Text> {
  var claimed = Set<Text>()
  for record in records {
    :menu(_, claims) = record.statement else continue
    for menu_claim in claims {
      if menu_claim is :diet(name) { claimed.add(name.key) }
    }
  }

  records.filter_map(record => {
    :diet(name, _) = record.statement else return none
    if claimed.has(name.key) { return none }
    "no claim uses the diet {name.text} ({record.citation})"
  })
}
