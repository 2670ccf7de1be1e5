fn mention(presence: Presence, name: Str, members: List<Text> = []) -> Mention {
  Mention { presence, allergen: Allergen { name, covers: members + [name], counts_as: [name] } }
}

fn ruling_out(names: List<Text>) -> Set<Text> { Set.of(names) }

test "only what the claim rules out is a concern, in the supplier's words" {
  label = [mention(:contains, "soy"), mention(:may_contain, "sesame"), mention(:unknown, "egg")]
  expect concerns(label, ruling_out(["milk"])).is_empty()
  expect concerns(label, ruling_out(["soy", "sesame", "egg"])) == [
    Concern { presence: :contains, allergen: "soy" },
    Concern { presence: :may_contain, allergen: "sesame" },
    Concern { presence: :unknown, allergen: "egg" },
  ]
}

test "a member counts against its group" {
  expect concerns([mention(:contains, "wheat")], ruling_out(["gluten", "wheat", "rye"]))
    == [Concern { presence: :contains, allergen: "wheat" }]
}

test "a declared group leaves each of its members unknown" {
  label = [mention(:contains, "gluten", ["wheat", "rye"])]
  expect concerns(label, ruling_out(["wheat"]))
    == [Concern { presence: :unknown, allergen: "wheat" }]
}
