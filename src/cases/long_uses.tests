// Uses that have an end.
import server/scenarios
import ../main { check_alone, refused, unsupported, with_tool }

test "a step that cites a long use gives both times" with scenarios {
  with_tool(() => {
    expect check_alone("""
      allergens: shellfish
      product shrimp: contains shellfish
      product fries: contains nothing
      product crisps: contains nothing
      product tofu: contains nothing
      equipment: fryer
      2027-01-07 08:00 clean fryer
      2027-01-07 11:00 to 11:29 use fryer: crisps
      2027-01-07 11:30 to 12:10 use fryer: fries
      2027-01-07 11:45 use fryer: shrimp
      2027-01-07 12:11 clean fryer
      2027-01-07 12:12 to 12:20 use fryer: tofu
      menu crisps: free of shellfish
      menu fries: free of shellfish
      menu tofu: free of shellfish
      """)
      == unsupported("""
        supported   crisps: free of shellfish (k:13)
        UNSUPPORTED fries: free of shellfish (k:14)
          may contain shellfish by contact
            shrimp is declared: contains shellfish (k:2)
            -> may leave traces on fryer at 2027-01-07 11:45 (k:10)
            -> may pass to fries between 2027-01-07 11:30 and 12:10 (k:9)

        supported   tofu: free of shellfish (k:15)
        3 claims: 2 supported, 1 unsupported
        """)
  })
}

test "the end's date isn't printed if it's the start's, even if it was written" with scenarios {
  with_tool(() => {
    expect check_alone("""
      allergens: milk
      product rice: contains nothing
      equipment: steamer
      2027-01-07 09:00 to 2027-01-07 09:40 use steamer: rice
      menu rice: free of milk
      """)
      == unsupported("""
        UNSUPPORTED rice: free of milk (k:5)
          unknown
            steamer has no earlier cleaning on record (k:3)
            -> may pass to rice between 2027-01-07 09:00 and 09:40 (k:4)

        1 claim: 0 supported, 1 unsupported
        """)
  })
}

test "a use that runs overnight is cited with both dates, and both count for the note"
    with scenarios {
  with_tool(() => {
    expect check_alone("""
      allergens: fish
      product bones: contains fish
      product carrot: contains nothing
      recipe stock: carrot
      equipment: pot
      2027-01-06 21:00 clean pot
      2027-01-06 22:00 to 2027-01-07 06:00 use pot: stock, bones
      menu stock: free of fish
      """)
      == unsupported("""
        UNSUPPORTED stock: free of fish (k:8)
          may contain fish by contact
            bones is declared: contains fish (k:2)
            -> may leave traces on pot between 2027-01-06 22:00 and 2027-01-07 06:00 (k:7)
            -> may pass to stock between 2027-01-06 22:00 and 2027-01-07 06:00 (k:7)

        note: uses from 2027-01-06 to 2027-01-07 are all read with the same recipes and declarations
        1 claim: 0 supported, 1 unsupported
        """)
  })
}

test "an end that's too early, can't be read or isn't on a use is a mistake at its line"
    with scenarios {
  with_tool(() => {
    kitchen = "allergens: milk\nproduct rice: contains nothing\nequipment: pot"
    menu = "menu rice: free of milk"
    too_early = "the end has to be later than the start, and needs its date if that's another day"
    expect check_alone(
      "{kitchen}\n2027-01-06 21:00 clean pot\n2027-01-06 22:00 to 06:00 use pot: rice\n{menu}"
    ) == refused("k:5: {too_early}")
    expect check_alone(
      "{kitchen}\n2027-01-07 08:00 clean pot\n2027-01-07 09:00 to 09:00 use pot: rice\n{menu}"
    ) == refused("k:5: {too_early}")
    expect check_alone(
      "{kitchen}\n2027-01-07 08:00 to 08:15 clean pot\n2027-01-07 09:00 use pot: rice\n{menu}"
    ) == refused("k:4: expected `use EQUIPMENT: FOOD, …`, since only a use may have an end")
    expect check_alone("{kitchen}\n2027-01-07 09:00 to 9:30 use pot: rice\n{menu}")
      == refused("k:4: expected an end after `to`, as in `12:10` or `2027-01-08 06:00`")
  })
}

test "frying oil carries contact past a cleaning if it's in one long use" with scenarios {
  with_tool(() => {
    expect check_alone("""
      allergens: milk
      product butter: contains milk
      product oil: contains nothing
      product potato: contains nothing
      recipe fritter: butter, oil
      recipe fries: potato, oil
      equipment: pot
      2027-01-07 08:00 clean pot
      2027-01-07 08:30 to 11:30 use pot: oil
      2027-01-07 09:00 use pot: fritter
      2027-01-07 10:00 clean pot
      2027-01-07 11:00 use pot: fries
      menu fries: free of milk
      """)
      == unsupported("""
        UNSUPPORTED fries: free of milk (k:13)
          may contain milk by contact
            butter is declared: contains milk (k:2)
            -> goes into fritter (k:5)
            -> may leave traces on pot at 2027-01-07 09:00 (k:10)
            -> may pass to oil between 2027-01-07 08:30 and 11:30 (k:9)
            -> goes into fries (k:6)

        note: a cleaning of pot doesn't count, as it's in the same minute as a use (k:11)
        1 claim: 0 supported, 1 unsupported
        """)
  })
}

test "a batch takes in what its ingredient picked up during a long use" with scenarios {
  with_tool(() => {
    expect check_alone("""
      allergens: sesame
      product buns: contains sesame
      product carrot: contains nothing
      recipe roast: carrot
      recipe soup: roast
      equipment: oven
      2027-01-07 08:00 clean oven
      2027-01-07 09:00 make roast
      2027-01-07 09:00 to 10:00 use oven: roast
      2027-01-07 09:50 to 10:20 use oven: buns
      2027-01-07 10:30 make soup
      2027-01-07 10:30 discard roast
      2027-01-07 11:00 make roast
      menu soup: free of sesame
      menu roast: free of sesame
      """)
      == unsupported("""
        UNSUPPORTED soup: free of sesame (k:14)
          may contain sesame by contact
            buns is declared: contains sesame (k:2)
            -> may leave traces on oven between 2027-01-07 09:50 and 10:20 (k:10)
            -> may pass to roast between 2027-01-07 09:00 and 10:00 (k:9)
            -> goes into soup at 2027-01-07 10:30 (k:11)

        supported   roast: free of sesame (k:15)
        2 claims: 1 supported, 1 unsupported
        """)
  })
}

test "a batch that's made again during a long use picks up what the discarded one left"
    with scenarios {
  with_tool(() => {
    expect check_alone("""
      allergens: milk
      product butter: contains milk
      product rice: contains nothing
      recipe roux: rice
      equipment: pot
      2027-01-07 08:00 clean pot
      2027-01-07 09:00 make roux: butter
      2027-01-07 09:00 to 13:00 use pot: roux
      2027-01-07 10:00 discard roux
      2027-01-07 11:00 clean pot
      2027-01-07 12:00 make roux
      menu roux: free of milk
      """)
      == unsupported("""
        UNSUPPORTED roux: free of milk (k:12)
          may contain milk by contact
            butter is declared: contains milk (k:2)
            -> goes into roux at 2027-01-07 09:00 (k:7)
            -> may leave traces on pot between 2027-01-07 09:00 and 13:00 (k:8)
            -> may pass to roux between 2027-01-07 09:00 and 13:00 (k:8)

        note: a cleaning of pot doesn't count, as it's in the same minute as a use (k:10)
        1 claim: 0 supported, 1 unsupported
        """)
  })
}

test "a long use of a food that's gone by its end is refused" with scenarios {
  with_tool(() => {
    expect check_alone("""
      allergens: milk
      product rice: contains nothing
      equipment: pot
      recipe congee: rice
      2027-01-07 08:00 clean pot
      2027-01-07 09:00 make congee
      2027-01-07 09:00 to 12:00 use pot: congee
      2027-01-07 11:00 discard congee
      menu rice: free of milk
      """)
      == refused(`k:7: no batch of "congee" is on hand when the use ends`)
  })
}
