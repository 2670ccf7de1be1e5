// What a claim rules out, by way of groups and diets.
import server/scenarios
import ../main { check, check_alone, check_without_log, no_log, refused, unsupported, with_tool }
import ../random_kitchens/reports { report_on }
import ../random_kitchens/worlds { Label }

test "a member counts against its group at any depth, and a group leaves its members unknown"
    with scenarios {
  with_tool(() => {
    expect check_alone("""
      allergens: gluten, wheat, barley, spelt
      group gluten: wheat, barley
      group wheat: spelt
      product flour: contains spelt
      product malt: contains gluten
      product oats: contains nothing; may contain barley
      no equipment used
      menu flour: free of gluten, free of barley
      menu malt: free of barley
      menu oats: free of gluten
      """)
      == unsupported("""
        UNSUPPORTED flour: free of gluten (k:8)
          contains spelt
            flour is declared: contains spelt (k:4)

        supported   flour: free of barley (k:8)
        UNSUPPORTED malt: free of barley (k:9)
          unknown as to barley
            malt is declared: contains gluten (k:5)

        UNSUPPORTED oats: free of gluten (k:10)
          may contain barley
            oats is declared: may contain barley (k:6)

        note: no use of equipment is recorded, so no contact was traced
        4 claims: 1 supported, 3 unsupported
        """)
  })
}

test "a diet's allergens share one path, and a declared group hides its members" with scenarios {
  with_tool(() => {
    expect check_without_log("""
      allergens: nuts, almond, pecan
      group nuts: almond, pecan
      diet plain: free of milk, egg, sesame, soy
      product praline: contains nuts
      menu bun: plain
      menu praline: free of almond
      diets: plain
      """)
      == unsupported("""
        UNSUPPORTED bun: plain (k:5)
          contains egg, milk; may contain sesame; unknown as to soy
            bun is declared: contains egg, milk; may contain sesame; unknown soy (pantry:4)

        UNSUPPORTED praline: free of almond (k:6)
          unknown as to almond
            praline is declared: contains nuts (k:4)

        {no_log}
        2 claims: 0 supported, 2 unsupported
        """)
  })
}

test "a declared group doesn't put in doubt what the label goes on to answer" with scenarios {
  with_tool(() => {
    expect check_without_log("""
      allergens: gluten, wheat, spelt, barley, rye
      group gluten: wheat, barley, rye
      group wheat: spelt
      diet plain: free of barley, rye
      product flour: contains gluten, spelt; may contain barley
      menu flour: free of wheat, plain
      diets: plain
      """)
      == unsupported("""
        UNSUPPORTED flour: free of wheat (k:6)
          contains spelt
            flour is declared: contains gluten, spelt (k:5)

        UNSUPPORTED flour: plain (k:6)
          may contain barley; unknown as to rye
            flour is declared: contains gluten; may contain barley (k:5)

        {no_log}
        2 claims: 0 supported, 2 unsupported
        """)
  })
}

test "every label on nested groups leaves unknown just what it doesn't answer" {
  // A name begins with the name of each group that it's in.
  names: List<Text> = ["a", "ab", "abc", "ad"]
  var labels = List<Label>()
  for allergen in names {
    kind = each("", "contains", "may contain", "unknown")
    if not kind.is_empty() { labels.push(Label { kind, allergen }) }
  }

  for claimed in names {
    printed = report_on("""
      allergens: a, ab, abc, ad
      group a: ab, ad
      group ab: abc
      product p: contains nothing{labels.map(label => "; {label.kind} {label.allergen}").join("")}
      menu p: free of {claimed}
      no equipment used
      """)

    unanswered = names.filter(name => {
      if not name.starts_with(claimed) { return false }
      if labels.first_where(label => label.allergen == name) is some(own) {
        return own.kind == "unknown"
      }

      // Only a group that's wider than the claim leaves a doubt.
      labels.any(label => label.allergen != claimed and claimed.starts_with(label.allergen))
        and not labels.any(label => label.kind == "contains" and label.allergen.starts_with(name))
    })

    unknown = printed.lines()[1].cut_text("unknown as to ").1 else ""
    expect names.filter(name => unknown.split_text(", ").has(name)) == unanswered
  }
}

test "further lines add to the diets, and a diet needn't be on the menu" with scenarios {
  with_tool(() => {
    expect check_without_log("""
      allergens: pork
      diets: vegan
      diet vegan: free of egg
      diet vegan: free of milk
      diet halal: free of pork
      diets: Halal, vegan
      menu butter: Vegan, free of egg
      """)
      == unsupported("""
        UNSUPPORTED butter: Vegan (k:7)
          contains milk
            butter is declared: contains milk (pantry:2)

        supported   butter: free of egg (k:7)
        {no_log}
        2 claims: 1 supported, 1 unsupported
        """)
  })
}

test "a diet needs both a `diets` line and a `diet` line" with scenarios {
  with_tool(() => {
    expect check("diet vegan: free of milk\nmenu potato: vegan")
      == refused("k:1: \"vegan\" isn't in a `diets` line")
    for claimed in ["vegan", "halal"] {
      expect check("diet vegan: free of milk\ndiets: vegan, Halal\nmenu potato: {claimed}")
        == refused("k:2: \"Halal\" has no `diet` line")
    }

    expect check("diets: vegn\ndiet vegan: free of milk\nmenu potato: vegan")
      == refused("k:1: \"vegn\" has no `diet` line\nk:2: \"vegan\" isn't in a `diets` line")
  })
}

test "a misspelled diet is refused" with scenarios {
  with_tool(() => {
    expect check("""
      diets: vegan
      diet vegan: free of egg
      diet vegn: free of milk
      menu butter: vegan
      """)
      == refused("k:3: \"vegn\" isn't in a `diets` line")
  })
}

test "a diet that no claim could name is refused" with scenarios {
  with_tool(() => {
    expect check("""
      allergens: nuts, peanut
      diet free of nuts: free of nuts, peanut
      product satay: contains peanut
      menu satay: free of nuts
      """)
      == refused(
        "k:2: a diet's name can't begin with `free of`, which is for one allergen or group"
      )
  })
}
