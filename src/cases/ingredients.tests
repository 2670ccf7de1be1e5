// What reaches a plate through its recipes and substitutes.
import server/scenarios
import ../main { check_alone, check_without_log, no_log, refused, unsupported, with_tool }

test "an unsupported claim comes with the path from the product to the plate" with scenarios {
  with_tool(() => {
    expect check_without_log("""
      recipe mash: potato, butter
      recipe Pie: mash
      menu Pie: free of soy, free of milk
      """)
      == unsupported("""
        supported   Pie: free of soy (k:3)
        UNSUPPORTED Pie: free of milk (k:3)
          contains milk
            butter is declared: contains milk (pantry:2)
            -> goes into mash (k:1)
            -> goes into Pie (k:2)

        {no_log}
        2 claims: 1 supported, 1 unsupported
        """)
  })
}

test "contains, may contain and unknown stay distinct" with scenarios {
  with_tool(() => {
    expect check_without_log("menu bun: free of egg, free of sesame, free of soy")
      == unsupported("""
        UNSUPPORTED bun: free of egg (k:1)
          contains egg
            bun is declared: contains egg (pantry:4)

        UNSUPPORTED bun: free of sesame (k:1)
          may contain sesame
            bun is declared: may contain sesame (pantry:4)

        UNSUPPORTED bun: free of soy (k:1)
          unknown as to soy
            bun is declared: unknown soy (pantry:4)

        {no_log}
        3 claims: 0 supported, 3 unsupported
        """)
  })
}

test "every ingredient with no declaration is reported" with scenarios {
  with_tool(() => {
    expect check_without_log("recipe fries: potato, spice mix, oil\nmenu fries: free of egg")
      == unsupported("""
        UNSUPPORTED fries: free of egg (k:2)
          unknown
            spice mix has no declaration (pantry:6)
            -> goes into fries (k:1)
          unknown
            oil has no declaration and no recipe (k:1)
            -> goes into fries (k:1)

        {no_log}
        1 claim: 0 supported, 1 unsupported
        """)
  })
}

test "every permitted substitute is considered" with scenarios {
  with_tool(() => {
    expect check_without_log("""
      recipe mash: potato, butter or margarine
      substitute for potato: yam
      menu mash: free of soy
      """)
      == unsupported("""
        UNSUPPORTED mash: free of soy (k:3)
          contains soy if a substitute is used
            margarine is declared: contains soy (pantry:3)
            -> may go into mash in place of butter (k:1)
          unknown
            yam has no declaration and no recipe (k:2)
            -> may be used in place of potato (k:2)
            -> goes into mash (k:1)

        {no_log}
        1 claim: 0 supported, 1 unsupported
        """)
  })
}

test "a substitute for a misspelled food stops the check" with scenarios {
  with_tool(() => {
    expect check_alone("""
      allergens: milk
      product butter: contains milk
      product oil: contains nothing
      recipe fries: oil
      substitute for oyl: butter
      no equipment used
      menu fries: free of milk
      """)
      == refused(`k:5: "oyl" isn't a product, a recipe or an ingredient`)
  })
}

test "a food that's both a product and a recipe stops the check" with scenarios {
  with_tool(() => {
    expect check_alone("""
      allergens: milk
      product stock: contains nothing
      product butter: contains milk
      recipe Stock: butter
      no equipment used
      menu stock: free of milk
      """)
      == refused(`k:4: "Stock" already has a record, at k:2`)
  })
}
