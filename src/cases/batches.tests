// Batches, from their `make` to their `discard`.
import server/scenarios
import ../main { check_alone, check_without_log, no_log, refused, unsupported, with_tool }

test "a step into a batch gives the time and cites the make line" with scenarios {
  with_tool(() => {
    expect check_without_log("""
      recipe mash: potato
      2027-01-06 09:00 make mash: potato, butter or margarine
      menu mash: free of milk, free of soy
      """)
      == unsupported("""
        UNSUPPORTED mash: free of milk (k:3)
          contains milk
            butter is declared: contains milk (pantry:2)
            -> goes into mash at 2027-01-06 09:00 (k:2)

        UNSUPPORTED mash: free of soy (k:3)
          contains soy if a substitute is used
            margarine is declared: contains soy (pantry:3)
            -> may go into mash in place of butter at 2027-01-06 09:00 (k:2)

        {no_log}
        2 claims: 0 supported, 2 unsupported
        """)
  })
}

test "a batch takes in what its ingredients carry in that minute, and nothing later"
    with scenarios {
  with_tool(() => {
    expect check_alone("""
      allergens: sesame
      product tahini: contains sesame
      product onion: contains nothing
      recipe soup: onion
      recipe relish: onion
      equipment: board
      2027-01-07 08:00 clean board
      2027-01-07 09:00 use board: tahini
      2027-01-07 09:29 make soup
      2027-01-07 09:30 make relish
      2027-01-07 09:30 use board: onion
      menu soup: free of sesame
      menu relish: free of sesame
      """)
      == unsupported("""
        supported   soup: free of sesame (k:12)
        UNSUPPORTED relish: free of sesame (k:13)
          may contain sesame by contact
            tahini is declared: contains sesame (k:2)
            -> may leave traces on board at 2027-01-07 09:00 (k:8)
            -> may pass to onion at 2027-01-07 09:30 (k:11)
            -> goes into relish at 2027-01-07 09:30 (k:10)

        note: no use of equipment names soup (k:12)
        2 claims: 1 supported, 1 unsupported
        """)
  })
}

test "a batch takes the batches on hand, and a recipe with no make takes them all" with scenarios {
  with_tool(() => {
    expect check_alone("""
      allergens: milk, celery
      product butter: contains milk
      product mirepoix: contains celery
      product carrot: contains nothing
      recipe stock: mirepoix
      recipe soup: stock
      recipe gravy: stock
      recipe risotto: stock
      no equipment used
      2027-01-06 09:00 make stock: carrot, butter
      2027-01-06 22:00 discard stock
      2027-01-06 22:00 make soup
      2027-01-07 09:00 make gravy
      2027-01-07 09:00 make stock: carrot
      menu soup: free of milk
      menu gravy: free of milk, free of celery
      menu risotto: free of milk, free of celery
      """)
      == unsupported("""
        UNSUPPORTED soup: free of milk (k:15)
          contains milk
            butter is declared: contains milk (k:2)
            -> goes into stock at 2027-01-06 09:00 (k:10)
            -> goes into soup at 2027-01-06 22:00 (k:12)

        supported   gravy: free of milk (k:16)
        supported   gravy: free of celery (k:16)
        UNSUPPORTED risotto: free of milk (k:17)
          contains milk
            butter is declared: contains milk (k:2)
            -> goes into stock at 2027-01-06 09:00 (k:10)
            -> goes into risotto (k:8)

        UNSUPPORTED risotto: free of celery (k:17)
          contains celery
            mirepoix is declared: contains celery (k:3)
            -> goes into stock (k:5)
            -> goes into risotto (k:8)

        note: no use of equipment is recorded, so no contact was traced
        note: uses and batches from 2027-01-06 to 2027-01-07 are all read with the same recipes and declarations, except for batches with their own ingredients
        5 claims: 2 supported, 3 unsupported
        """)
  })
}

test "`or` takes what's on hand or else the recipe, and a kitchen-wide substitute takes both"
    with scenarios {
  with_tool(() => {
    expect check_alone("""
      allergens: fish, soy
      product bonito: contains fish
      product miso: contains soy
      product water: contains nothing
      recipe dashi: bonito
      recipe soup: water or dashi
      recipe sauce: water or dashi
      recipe broth: water
      substitute for broth: dashi
      no equipment used
      2027-01-06 09:00 make dashi: miso
      2027-01-06 10:00 make soup
      2027-01-06 22:00 discard dashi
      2027-01-07 10:00 make sauce
      2027-01-07 10:00 make broth
      menu soup: free of fish
      menu sauce: free of fish, free of soy
      menu broth: free of soy
      """)
      == unsupported("""
        supported   soup: free of fish (k:16)
        UNSUPPORTED sauce: free of fish (k:17)
          contains fish if a substitute is used
            bonito is declared: contains fish (k:2)
            -> goes into dashi (k:5)
            -> may go into sauce in place of water at 2027-01-07 10:00 (k:14)

        supported   sauce: free of soy (k:17)
        UNSUPPORTED broth: free of soy (k:18)
          contains soy if a substitute is used
            miso is declared: contains soy (k:3)
            -> goes into dashi at 2027-01-06 09:00 (k:11)
            -> may be used in place of broth (k:9)

        note: no use of equipment is recorded, so no contact was traced
        note: uses and batches from 2027-01-06 to 2027-01-07 are all read with the same recipes and declarations, except for batches with their own ingredients
        4 claims: 2 supported, 2 unsupported
        """)
  })
}

test "a food that's its own substitute brings in its recipe, and no discarded batch"
    with scenarios {
  with_tool(() => {
    expect check_alone("""
      allergens: milk, soy
      product butter: contains milk
      product miso: contains soy
      product carrot: contains nothing
      recipe stock: miso
      substitute for stock: stock
      no equipment used
      2027-01-07 09:00 make stock: butter
      2027-01-07 10:00 discard stock
      2027-01-07 11:00 make stock: carrot
      menu stock: free of milk, free of soy
      """)
      == unsupported("""
        supported   stock: free of milk (k:11)
        UNSUPPORTED stock: free of soy (k:11)
          contains soy if a substitute is used
            miso is declared: contains soy (k:3)
            -> goes into stock (k:5)
            -> may be used in place of stock (k:6)

        note: no use of equipment is recorded, so no contact was traced
        2 claims: 1 supported, 1 unsupported
        """)
  })
}

test "a discard ends a batch's contact, and a second make doesn't" with scenarios {
  with_tool(() => {
    expect check_alone("""
      allergens: shellfish
      product shrimp: contains shellfish
      product potato: contains nothing
      recipe fries: potato
      recipe crisps: potato
      equipment: fryer
      2027-01-06 08:00 clean fryer
      2027-01-06 11:00 use fryer: shrimp
      2027-01-06 11:30 make fries
      2027-01-06 11:30 make crisps
      2027-01-06 11:45 use fryer: fries, crisps
      2027-01-06 11:45 discard fries
      2027-01-06 22:00 discard fries
      2027-01-07 08:00 clean fryer
      2027-01-07 11:00 make fries
      2027-01-07 11:00 make crisps
      2027-01-07 11:15 use fryer: fries
      menu fries: free of shellfish
      menu crisps: free of shellfish
      """)
      == unsupported("""
        supported   fries: free of shellfish (k:18)
        UNSUPPORTED crisps: free of shellfish (k:19)
          may contain shellfish by contact
            shrimp is declared: contains shellfish (k:2)
            -> may leave traces on fryer at 2027-01-06 11:00 (k:8)
            -> may pass to crisps at 2027-01-06 11:45 (k:11)

        note: uses and batches from 2027-01-06 to 2027-01-07 are all read with the same recipes and declarations
        2 claims: 1 supported, 1 unsupported
        """)
  })
}

test "a discarded batch still counts in the pot that it was in" with scenarios {
  with_tool(() => {
    expect check_alone("""
      allergens: milk
      product butter: contains milk
      product carrot: contains nothing
      product rice: contains nothing
      recipe stock: carrot
      equipment: pot, pan
      2027-01-06 08:00 clean pot
      2027-01-06 09:00 make stock: carrot, butter
      2027-01-06 09:00 use pot: stock
      2027-01-06 22:00 discard stock
      2027-01-07 08:00 clean pan
      2027-01-07 09:00 make stock
      2027-01-07 09:05 use pan: stock
      2027-01-07 10:00 use pot: rice
      menu stock: free of milk
      menu rice: free of milk
      """)
      == unsupported("""
        supported   stock: free of milk (k:15)
        UNSUPPORTED rice: free of milk (k:16)
          may contain milk by contact
            butter is declared: contains milk (k:2)
            -> goes into stock at 2027-01-06 09:00 (k:8)
            -> may leave traces on pot at 2027-01-06 09:00 (k:9)
            -> may pass to rice at 2027-01-07 10:00 (k:14)

        note: uses and batches from 2027-01-06 to 2027-01-07 are all read with the same recipes and declarations, except for batches with their own ingredients
        2 claims: 1 supported, 1 unsupported
        """)
  })
}

test "a use before the first make is refused" with scenarios {
  with_tool(() => {
    expect check_alone("""
      allergens: milk
      product butter: contains milk
      product carrot: contains nothing
      recipe stock: carrot
      equipment: pot
      2027-01-07 08:00 clean pot
      2027-01-07 08:30 use pot: butter
      2027-01-07 09:00 use pot: stock
      2027-01-07 09:01 make stock
      menu stock: free of milk
      """)
      == refused(`k:8: no batch of "stock" is on hand in that minute`)
  })
}

test "a dish that's all gone is refused" with scenarios {
  with_tool(() => {
    expect check_alone("""
      allergens: milk
      product butter: contains milk
      product carrot: contains nothing
      recipe soup: carrot
      no equipment used
      2027-01-07 09:00 make soup: carrot, butter
      2027-01-07 14:00 discard soup
      menu soup: free of milk
      """)
      == refused(`k:8: no batch of "soup" is left after the whole log`)
  })
}
