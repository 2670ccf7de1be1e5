// Gives each food a place of its own, with what the records say is in it.
import ./allergens { Mention }
import ./citations { Citation }
import ./findings { Contents, Place }
import ./foods
import ./glossary { Glossary, is_allergen_of }
import ./records { Declared, Mistake, Mistakes, Name, Record, Statement }

// The statement is the `product` or `recipe` line for this key.
pub spec fn defines(statement: Statement, key: Text) -> Bool {
  match statement {
    :product(name, _) | :recipe(name, _) => name.key == key
    else => false
  }
}

// The contents are what this `product` or `recipe` line says, with nothing added or left out.
pub spec fn is_described_by(records: [Record], statement: Statement, contents: Contents) -> Bool {
  opaque
  match statement {
    :product(_, some(entries)) => contents is :declared(mentions)
      and mentions.size == entries.size
      and every i, entry in entries {
        mentions[i].presence == entry.presence
          and is_allergen_of(records, entry.allergen, mentions[i].allergen)
      }
    :product(_, none) => contents is :undeclared
    else => contents is :recipe
  }
}

pub spec fn is_recipe(places: Places, food: Text) -> Bool {
  places.by_key.get(food) is some(place) and places.all[place].contents is :recipe
}

pub type Places {
  pub readonly all: List<Place> = [],
  pub readonly by_key: Map<Text, Size> = Map(),  // from a name's key to its place
}
  claim every _, place in @by_key { place < @all.size }
  claim every key, place in @by_key {
    every other_key, other in @by_key { (place == other) == (key == other_key) }
  }

// The food has the contents and the citation of this `product` or `recipe` line.
spec fn Places.follows(self, records: [Record], record: Record, key: Text) -> Bool {
  @by_key.get(key) is some(place)
    and is_described_by(records, record.statement, @all[place].contents)
    and @all[place].citation == record.citation
}

// Each food that's defined in `done` has what its record says, and any other food is unrecorded.
pub spec fn Places.agrees_with(self, records: [Record], done: [Record]) -> Bool {
  (every record in done {
    every key: Text {
      if defines(record.statement, key) { @follows(records, record, key) }
    }
  })
    and every key, place in @by_key {
      @all[place].contents is :unrecorded or any record in done { defines(record.statement, key) }
    }
}

pub fn Places.new(records: [Record], glossary: Glossary) -> Places {
  claim if succeeds { result.agrees_with(glossary.records, records) }

  var places = Places {}
  var mistakes = Mistakes {}
  for done, record in records {
    invariant if mistakes.is_empty() { places.agrees_with(glossary.records, records[..done]) }

    mistakes.collect(() => places.define(record, glossary))
  }

  mistakes.fail_if_any()
  for record in records {
    invariant places.agrees_with(glossary.records, records)

    for name in mentioned_by(record.statement) {
      invariant places.agrees_with(glossary.records, records)

      if not places.by_key.has(name.key) { places.add(name, :unrecorded, record.citation) }
    }
  }

  places
}

// A substitute is a food even if no other record names it. The food that it's for isn't.
fn mentioned_by(statement: Statement) -> List<Name> {
  if statement is :substitute(_, substitutes) { substitutes } else { foods.named_by(statement) }
}

fn Places.define(edit self, record: Record, glossary: Glossary) {
  citation = record.citation
  match record.statement {
    :product(name, declaration) =>
      @define_food(name, contents_of(declaration, citation, glossary), citation)
    :recipe(name, _) => @define_food(name, :recipe, citation)
    else => {}
  }
}

fn contents_of(declaration: List<Declared>?, citation: Citation, glossary: Glossary) -> Contents {
  entries = declaration else return :undeclared
  :declared(entries.map(entry => Mention {
    presence: entry.presence,
    allergen: glossary.allergen(entry.allergen, citation),
  }))
}

fn Places.define_food(edit self, name: Name, contents: Contents, citation: Citation) {
  if @by_key.get(name.key) is some(place) {
    message = "\"{name.text}\" already has a record, at {@all[place].citation}"
    fail Mistake { citation, message }
  }

  @add(name, contents, citation)
}

fn Places.add(edit self, name: Name, contents: Contents, citation: Citation) {
  proved require not @by_key.has(name.key)

  @by_key[name.key] = @all.size
  @all.push(Place { name: name.text, contents, citation })
}

pub fn Places.of(self, name: Name) -> Size {
  claim @by_key.get(name.key) == result

  @by_key.get(name.key) else panic("every food that's in use has a place")
}

// Returns the food's name as it's spelled in its `product` or `recipe` line, if it has one.
pub fn Places.name_of(self, place: Size) -> Str { @all[place].name }

pub fn Places.has_recipe(self, name: Name) -> Bool {
  @by_key.get(name.key) is some(place) and @all[place].contents is :recipe
}
