// Additions to the batches that are on hand.
import server/scenarios
import ../main { check_alone, refused, unsupported, with_tool }

test "an addition adds to what's on hand, from its minute on" with scenarios {
  with_tool(() => {
    expect check_alone("""
      allergens: milk, sesame
      product butter: contains milk
      product tahini: contains sesame
      product rice: contains nothing
      recipe soup: butter
      recipe sauce: soup
      no equipment used
      2027-01-07 09:00 make soup
      2027-01-07 11:59 make sauce
      2027-01-07 12:00 add to soup: rice or tahini
      menu soup: free of milk, free of sesame
      menu sauce: free of sesame
      """)
      == unsupported("""
        UNSUPPORTED soup: free of milk (k:11)
          contains milk
            butter is declared: contains milk (k:2)
            -> goes into soup at 2027-01-07 09:00 (k:8)

        UNSUPPORTED soup: free of sesame (k:11)
          contains sesame if a substitute is used
            tahini is declared: contains sesame (k:3)
            -> may go into soup in place of rice at 2027-01-07 12:00 (k:10)

        supported   sauce: free of sesame (k:12)
        note: no use of equipment is recorded, so no contact was traced
        3 claims: 1 supported, 2 unsupported
        """)
  })
}

test "a discard in the minute of an addition counts, and ends the addition too" with scenarios {
  with_tool(() => {
    expect check_alone("""
      allergens: milk
      product butter: contains milk
      product rice: contains nothing
      recipe soup: rice
      recipe sauce: soup
      no equipment used
      2027-01-06 09:00 make soup
      2027-01-06 12:00 discard soup
      2027-01-06 12:00 add to soup: butter
      2027-01-06 12:00 make sauce
      2027-01-07 09:00 make soup
      menu soup: free of milk
      menu sauce: free of milk
      """)
      == unsupported("""
        supported   soup: free of milk (k:12)
        UNSUPPORTED sauce: free of milk (k:13)
          contains milk
            butter is declared: contains milk (k:2)
            -> goes into soup at 2027-01-06 12:00 (k:9)
            -> goes into sauce at 2027-01-06 12:00 (k:10)

        note: no use of equipment is recorded, so no contact was traced
        note: uses and batches from 2027-01-06 to 2027-01-07 are all read with the same recipes and declarations, except for batches with their own ingredients
        2 claims: 1 supported, 1 unsupported
        """)
  })
}

test "an addition with no make is refused, and so can't erase the recipe" with scenarios {
  with_tool(() => {
    expect check_alone("""
      allergens: milk
      product butter: contains milk
      product rice: contains nothing
      recipe soup: butter
      equipment: pot
      2027-01-07 08:00 clean pot
      2027-01-07 12:00 use pot: soup
      2027-01-07 12:00 add to soup: rice
      menu soup: free of milk
      """)
      == refused("k:8: \"soup\" has no `make` line")
  })
}

test "an addition needs a batch on hand, and another addition isn't one" with scenarios {
  with_tool(() => {
    expect check_alone("""
      allergens: milk
      product butter: contains milk
      product rice: contains nothing
      recipe soup: butter
      no equipment used
      2027-01-07 09:00 make soup
      2027-01-07 11:59 discard soup
      2027-01-07 12:00 add to soup: rice
      2027-01-07 12:00 add to soup: rice
      2027-01-07 12:01 make soup
      menu soup: free of milk
      """)
      == refused("""
        k:8: no batch of "soup" is on hand in that minute
        k:9: no batch of "soup" is on hand in that minute
        """)
  })
}

test "an addition can't make a food from itself" with scenarios {
  with_tool(() => {
    expect check_alone("""
      allergens: milk
      product carrot: contains nothing
      recipe stock: carrot
      recipe soup: stock
      no equipment used
      2027-01-07 09:00 make stock
      2027-01-07 10:00 add to stock: carrot or soup
      menu soup: free of milk
      """)
      == refused(`k:7: stock uses soup uses stock: record an earlier batch under a name of its own`)
  })
}
