// What a supplier's declaration means for a claim that rules out some allergens.

pub type Presence = contains | may_contain | unknown

// `covers` has the allergen's own name and, if it's a group, the names of all that's in it.
// `counts_as` has its own name too, and those of all the groups that it's in.
pub data Allergen { name: Text, covers: List<Text>, counts_as: List<Text> }

// One allergen in a supplier's declaration.
pub data Mention { presence: Presence, allergen: Allergen }

// One reason to doubt a claim. `allergen` is none if nothing at all is known.
pub data Concern { presence: Presence, allergen: Text? }

// A group overlaps a claim that rules out any of its members.
pub spec fn overlaps(allergen: Allergen, ruled_out: Set<Text>) -> Bool {
  ruled_out.has(allergen.name) or any name in allergen.covers { ruled_out.has(name) }
}

// "Contains spelt" also says whether there's wheat, but "may contain spelt" speaks only of spelt.
fn Mention.answers(self, name: Text, ruled_out: Set<Text>) -> Bool {
  ruled_out.has(@allergen.name)
    and (@allergen.name == name or (@presence == :contains and @allergen.counts_as.has(name)))
}

// `ruled_out` has all that the claim's allergens cover.
fn Mention.concerns(self, declaration: [Mention], ruled_out: Set<Text>) -> List<Concern> {
  if ruled_out.has(@allergen.name) {
    return [Concern { presence: @presence, allergen: @allergen.name }]
  }

  // "Contains tree nuts" doesn't say whether there are almonds, but the rest of the label may.
  @allergen.covers
    .filter(member => ruled_out.has(member))
    .filter(member => not declaration.any(mention => mention.answers(member, ruled_out)))
    .map(member => Concern { presence: :unknown, allergen: member })
}

// Returns the reasons why a product with this declaration doesn't support a claim.
pub fn concerns(declaration: [Mention], ruled_out: Set<Text>) -> List<Concern> {
  claim result.is_empty()
    == every mention in declaration { not overlaps(mention.allergen, ruled_out) }

  claim every concern in result { concern.allergen is some(name) and ruled_out.has(name) }

  // What's ruled out is passed on in the supplier's own words, and nothing is made stronger.
  claim every mention in declaration {
    if ruled_out.has(mention.allergen.name) {
      result.has(Concern { presence: mention.presence, allergen: mention.allergen.name })
    }
  }

  claim every concern in result {
    concern.presence == :unknown or any mention in declaration {
      mention.presence == concern.presence and concern.allergen == mention.allergen.name
    }
  }

  // An allergen gets two different answers only if the supplier gave both.
  claim every concern in result {
    every other in result {
      if concern.allergen == other.allergen and concern.presence != other.presence {
        any mention in declaration {
          mention.presence == concern.presence and concern.allergen == mention.allergen.name
        }
      }
    }
  }

  declaration.flat_map(mention => mention.concerns(declaration, ruled_out))
}
