// The allergens that a kitchen tracks. Any other name is a mistake, since a misspelled allergen
// would match nothing, and so would seem to be absent.
import ./allergens { Allergen }
import ./citations { Citation }
import ./records { Claim, Mistake, Name, Record }

pub type Glossary { allergens: Map<Text, Allergen> }

pub fn Glossary.new(records: [Record]) -> Glossary {
  var allergens = Map<Text, Allergen>()
  for record in records {
    :allergens(names) = record.statement else continue
    for name in names {
      allergens[name.key] = Allergen { name: name.key, covers: [name.key] }
    }
  }

  Glossary { allergens }
}

pub fn Glossary.allergen(self, name: Name, citation: Citation) -> Allergen {
  @allergens.get(name.key)
    else fail Mistake { citation, message: "\"{name.text}\" isn't in an `allergens` line" }
}

pub fn Glossary.ruled_out_by(self, menu_claim: Claim, citation: Citation) -> Set<Text> {
  match menu_claim {
    :free_of(name) => Set.of(@allergen(name, citation).covers)
  }
}
