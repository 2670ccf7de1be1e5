import ./allergens { Allergen }
import ./minutes { Period }
import ./network { Passage }

fn citation() -> Citation { Citation { file: Frozen.of("test"), line: 1 } }

fn labeled(presence: Presence, name: Str) -> Contents {
  :declared([Mention { presence, allergen: Allergen { name, covers: [name], counts_as: [name] } }])
}

// Checks that place 0 is free of milk, and returns each source with its risk.
fn risks(contents: List<Contents>, links: List<(Size, Size, Passage)>) -> List<(Size, Risk)> {
  kitchen = Kitchen {
    places: contents.map(each => Place { name: "place", contents: each, citation: citation() }),
    network: Network(contents.size, links.map(((from, to, passage)) => Link {
      from,
      to,
      passage,
      citation: citation(),
    })),
  }

  ruled_out: List<Text> = ["milk"]
  kitchen.findings(0, Set.of(ruled_out))
    .map(finding => (finding.source, risk(finding.concerns[0].presence, finding.reach)))
}

test "another allergen, or a product that isn't used, leaves a claim supported" {
  contents: List<Contents> = [:recipe, labeled(:contains, "egg"), labeled(:contains, "milk")]
  expect risks(contents, [(1, 0, :ingredient(none))]).is_empty()
}

test "what has no declaration never supports a claim" {
  contents = each(Contents.undeclared, Contents.unrecorded, Contents.uncleaned)
  expect risks([:recipe, contents], [(1, 0, :ingredient(none))]) == [(1, :unknown)]
  expect risks([contents], []) == [(0, :unknown)]
}

test "each source is reported once, by its most direct kind of path" {
  milk = labeled(:contains, "milk")
  links: List<(Size, Size, Passage)> = [
    (2, 0, :picked_up(Period.at(1))),
    (3, 0, :substitute),
    (4, 0, :substitute),
    (1, 0, :ingredient(none)),
    (4, 1, :ingredient(none)),
    (5, 1, :ingredient(none)),
  ]

  expect risks([:recipe, :recipe, milk, milk, milk, labeled(:may_contain, "milk")], links)
    == [(4, :contains), (5, :may_contain), (3, :contains_if_substituted), (2, :contact)]
}
