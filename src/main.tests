// These tests run the real main on a simulated machine.
import server/scenarios { CommandResult, run_command, start_command, write_file }

const pantry = """
  allergens: milk, egg, soy, sesame
  product butter: contains milk
  product margarine: contains soy
  product bun: contains egg, milk; may contain sesame; unknown soy
  product potato: contains nothing
  product spice mix: no declaration
  """

const example: [(Str, [u8])] = embed "../example/"
const no_log = "note: no use of equipment is recorded, so no contact was traced"
const log_needed = "menucheck: there's no `use` line, so give the log, or write `no equipment used`"

fn with_tool(scene: fn()) {
  scenarios.run(main, autostart: false, files: [("pantry", pantry)], scene)
}

// Checks these records, in a file named k, along with the pantry's.
fn check(text: Str) -> CommandResult {
  write_file("k", text)
  run_command("pantry k")
}

fn check_without_log(text: Str) -> CommandResult { check("{text}\nno equipment used") }

fn supported(report_text: Str) -> CommandResult { CommandResult { stdout: "{report_text}\n" } }

fn unsupported(report_text: Str) -> CommandResult {
  CommandResult { exit_code: 1, stdout: "{report_text}\n" }
}

fn refused(message: Str) -> CommandResult { CommandResult { exit_code: 2, stderr: "{message}\n" } }

test "a menu that the records support passes" with scenarios {
  with_tool(() => {
    expect check_without_log("recipe mash: potato, butter\nmenu mash: free of egg")
      == CommandResult {
        stdout: "supported   mash: free of egg (k:2)\n{no_log}\n1 claim: 1 supported, 0 unsupported\n",
      }
  })
}

test "an unsupported claim comes with the path from the product to the plate" with scenarios {
  with_tool(() => {
    expect check_without_log("""
      recipe mash: potato, butter
      recipe Pie: mash
      menu Pie: free of soy, free of milk
      """)
      == unsupported("""
        supported   Pie: free of soy (k:3)
        UNSUPPORTED Pie: free of milk (k:3)
          contains milk
            butter is declared: contains milk (pantry:2)
            -> goes into mash (k:1)
            -> goes into Pie (k:2)

        {no_log}
        2 claims: 1 supported, 1 unsupported
        """)
  })
}

test "contains, may contain and unknown stay distinct" with scenarios {
  with_tool(() => {
    expect check_without_log("menu bun: free of egg, free of sesame, free of soy")
      == unsupported("""
        UNSUPPORTED bun: free of egg (k:1)
          contains egg
            bun is declared: contains egg (pantry:4)

        UNSUPPORTED bun: free of sesame (k:1)
          may contain sesame
            bun is declared: may contain sesame (pantry:4)

        UNSUPPORTED bun: free of soy (k:1)
          unknown as to soy
            bun is declared: unknown soy (pantry:4)

        {no_log}
        3 claims: 0 supported, 3 unsupported
        """)
  })
}

test "every ingredient with no declaration is reported" with scenarios {
  with_tool(() => {
    expect check_without_log("recipe fries: potato, spice mix, oil\nmenu fries: free of egg")
      == unsupported("""
        UNSUPPORTED fries: free of egg (k:2)
          unknown
            spice mix has no declaration (pantry:6)
            -> goes into fries (k:1)
          unknown
            oil has no declaration and no recipe (k:1)
            -> goes into fries (k:1)

        {no_log}
        1 claim: 0 supported, 1 unsupported
        """)
  })
}

test "every permitted substitute is considered" with scenarios {
  with_tool(() => {
    expect check_without_log("""
      recipe mash: potato, butter or margarine
      substitute for potato: yam
      menu mash: free of soy
      """)
      == unsupported("""
        UNSUPPORTED mash: free of soy (k:3)
          contains soy if a substitute is used
            margarine is declared: contains soy (pantry:3)
            -> may go into mash in place of butter (k:1)
          unknown
            yam has no declaration and no recipe (k:2)
            -> may be used in place of potato (k:2)
            -> goes into mash (k:1)

        {no_log}
        1 claim: 0 supported, 1 unsupported
        """)
  })
}

test "a diet's allergens share one path, and a declared group hides its members" with scenarios {
  with_tool(() => {
    expect check_without_log("""
      allergens: nuts, almond, pecan
      group nuts: almond, pecan
      diet plain: free of milk, egg, sesame, soy
      product praline: contains nuts
      menu bun: plain
      menu praline: free of almond
      diets: plain
      """)
      == unsupported("""
        UNSUPPORTED bun: plain (k:5)
          contains egg, milk; may contain sesame; unknown as to soy
            bun is declared: contains egg, milk; may contain sesame; unknown soy (pantry:4)

        UNSUPPORTED praline: free of almond (k:6)
          unknown as to almond
            praline is declared: contains nuts (k:4)

        {no_log}
        2 claims: 0 supported, 2 unsupported
        """)
  })
}

test "a declared group doesn't put in doubt what the label goes on to answer" with scenarios {
  with_tool(() => {
    expect check_without_log("""
      allergens: gluten, wheat, spelt, barley, rye
      group gluten: wheat, barley, rye
      group wheat: spelt
      diet plain: free of barley, rye
      product flour: contains gluten, spelt; may contain barley
      menu flour: free of wheat, plain
      diets: plain
      """)
      == unsupported("""
        UNSUPPORTED flour: free of wheat (k:6)
          contains spelt
            flour is declared: contains gluten, spelt (k:5)

        UNSUPPORTED flour: plain (k:6)
          may contain barley; unknown as to rye
            flour is declared: contains gluten; may contain barley (k:5)

        {no_log}
        2 claims: 0 supported, 2 unsupported
        """)
  })
}

test "contact is traced through equipment, and then up through recipes" with scenarios {
  with_tool(() => {
    expect check("""
      equipment: grill, wok
      recipe hash: potato
      2027-01-06 22:00 clean grill
      2027-01-06 23:59 use grill: butter
      2027-01-07 09:05 clean grill
      2027-01-07 09:05 use grill: potato
      menu hash: free of milk
      """)
      == unsupported("""
        UNSUPPORTED hash: free of milk (k:7)
          may contain milk by contact
            butter is declared: contains milk (pantry:2)
            -> may leave traces on grill at 2027-01-06 23:59 (k:4)
            -> may pass to potato at 2027-01-07 09:05 (k:6)
            -> goes into hash (k:2)

        note: a cleaning of grill doesn't count, as it's in the same minute as a use (k:5)
        note: no use of wok is recorded (k:1)
        note: uses from 2027-01-06 to 2027-01-07 are all read with the same recipes and declarations
        1 claim: 0 supported, 1 unsupported
        """)
  })
}

test "equipment is unknown until its first recorded cleaning" with scenarios {
  with_tool(() => {
    expect check("""
      equipment: fryer
      9999-12-31 23:59 use fryer: potato
      menu potato: free of milk
      """)
      == unsupported("""
        UNSUPPORTED potato: free of milk (k:3)
          unknown
            fryer has no earlier cleaning on record (k:1)
            -> may pass to potato at 9999-12-31 23:59 (k:2)

        1 claim: 0 supported, 1 unsupported
        """)
  })
}

test "only a food that's used in the minute of a cleaning carries contact past it" with scenarios {
  with_tool(() => {
    expect check("""
      equipment: pan
      2027-01-07 09:00 use pan: butter
      2027-01-07 10:00 clean pan
      2027-01-07 10:00 use pan: margarine
      2027-01-07 12:00 use pan: potato
      menu potato: free of milk
      """)
      == unsupported("""
        UNSUPPORTED potato: free of milk (k:6)
          unknown
            pan has no earlier cleaning on record (k:1)
            -> may pass to margarine at 2027-01-07 10:00 (k:4)
            -> may leave traces on pan at 2027-01-07 10:00 (k:4)
            -> may pass to potato at 2027-01-07 12:00 (k:5)
          may contain milk by contact
            butter is declared: contains milk (pantry:2)
            -> may leave traces on pan at 2027-01-07 09:00 (k:2)
            -> may pass to margarine at 2027-01-07 10:00 (k:4)
            -> may leave traces on pan at 2027-01-07 10:00 (k:4)
            -> may pass to potato at 2027-01-07 12:00 (k:5)

        note: a cleaning of pan doesn't count, as it's in the same minute as a use (k:3)
        1 claim: 0 supported, 1 unsupported
        """)
  })
}

test "uses on several dates get a last note, and the verdicts stay" with scenarios {
  with_tool(() => {
    expect check("""
      recipe stock: potato
      equipment: pot, pan, wok
      2027-01-07 09:00 use pot: potato
      2027-01-04 20:00 clean pot
      2027-01-04 20:00 clean pan
      2027-01-05 15:00 use pan: margarine
      2027-01-06 15:00 use pot: stock
      2027-01-08 06:00 clean pot
      menu potato: free of milk
      """)
      == CommandResult {
        stdout: """
          supported   potato: free of milk (k:9)
          note: no use of wok is recorded (k:2)
          note: uses from 2027-01-05 to 2027-01-07 are all read with the same recipes and declarations
          1 claim: 1 supported, 0 unsupported

          """,
      }
  })
}

test "further lines add to the diets, and a diet needn't be on the menu" with scenarios {
  with_tool(() => {
    expect check_without_log("""
      allergens: pork
      diets: vegan
      diet vegan: free of egg
      diet vegan: free of milk
      diet halal: free of pork
      diets: Halal, vegan
      menu butter: Vegan, free of egg
      """)
      == unsupported("""
        UNSUPPORTED butter: Vegan (k:7)
          contains milk
            butter is declared: contains milk (pantry:2)

        supported   butter: free of egg (k:7)
        {no_log}
        2 claims: 1 supported, 1 unsupported
        """)
  })
}

test "a diet needs both a `diets` line and a `diet` line" with scenarios {
  with_tool(() => {
    expect check("diet vegan: free of milk\nmenu potato: vegan")
      == refused("k:1: \"vegan\" isn't in a `diets` line")
    for claimed in ["vegan", "halal"] {
      expect check("diet vegan: free of milk\ndiets: vegan, Halal\nmenu potato: {claimed}")
        == refused("k:2: \"Halal\" has no `diet` line")
    }

    expect check("diets: vegn\ndiet vegan: free of milk\nmenu potato: vegan")
      == refused("k:1: \"vegn\" has no `diet` line\nk:2: \"vegan\" isn't in a `diets` line")
  })
}

test "a misspelled diet is refused" with scenarios {
  with_tool(() => {
    expect check("""
      diets: vegan
      diet vegan: free of egg
      diet vegn: free of milk
      menu butter: vegan
      """)
      == refused("k:3: \"vegn\" isn't in a `diets` line")
  })
}

test "a diet that no claim could name is refused" with scenarios {
  with_tool(() => {
    expect check("""
      allergens: nuts, peanut
      diet free of nuts: free of nuts, peanut
      product satay: contains peanut
      menu satay: free of nuts
      """)
      == refused(
        "k:2: a diet's name can't begin with `free of`, which is for one allergen or group"
      )
  })
}

test "no verdict is given on records that can't be checked" with scenarios {
  with_tool(() => {
    expect check("menu potato: free of egg\nrecipe a:\nrecipe : b")
      == refused("k:2: a name is missing\nk:3: a name is missing")
    expect check("menu potato: free of eggs")
      == refused("k:1: \"eggs\" isn't in an `allergens` line")
    expect check("") == refused("menucheck: there's no `menu` line, so there's nothing to check")
    expect run_command("pantry x") == refused("menucheck: x: no such file or folder")
    expect run_command("").exit_code == 2
  })
}

test "the example in README.md" with scenarios {
  with_tool(() => {
    for (name, contents) in example { write_file(name, contents) }
    result = run_command("suppliers.txt recipes.txt log.txt menu.txt")
    expect result.exit_code == 1 and result.stdout.ends_with("3 supported, 3 unsupported\n")
    expect result.stdout.starts_with("""
      supported   fries: free of milk (menu.txt:1)
      UNSUPPORTED fries: free of shellfish (menu.txt:1)
        may contain shellfish by contact
          shrimp is declared: contains shellfish (suppliers.txt:7)
          -> goes into tempura (recipes.txt:2)
          -> may leave traces on fryer at 2027-01-07 11:30 (log.txt:16)
          -> may pass to fries at 2027-01-07 11:45 (log.txt:17)
      """)
    expect result.stdout.contains("""
        contains milk
          butter is declared: contains milk (suppliers.txt:11)
          -> goes into stock at 2027-01-06 09:00 (log.txt:5)
          -> goes into soup at 2027-01-06 15:00 (log.txt:7)

      supported   stock: vegan (menu.txt:4)
      """)
  })
}

test "the example is refused without its log" with scenarios {
  with_tool(() => {
    for (name, contents) in example { write_file(name, contents) }
    expect run_command("suppliers.txt recipes.txt menu.txt") == refused(log_needed)
  })
}

test "equipment and cleanings alone aren't a log" with scenarios {
  with_tool(() => {
    for log in ["", "equipment: pan", "equipment: pan\n2027-01-07 08:00 clean pan"] {
      text = "menu potato: free of milk\n{log}"
      expect check(text) == refused(log_needed)
      for times in 1..=2 {
        expect check(text + "\nno equipment used".repeat(times)) == CommandResult {
          stdout: "supported   potato: free of milk (k:1)\n{no_log}\n1 claim: 1 supported, 0 unsupported\n",
        }
      }
    }
  })
}

test "each `no equipment used` is a mistake if any file has a use" with scenarios {
  with_tool(() => {
    write_file("k", "no equipment used\nmenu potato: free of milk\nno equipment used")
    write_file("log", "equipment: fryer\n2027-01-07 11:45 use fryer: potato")
    message = "`no equipment used` can't stand beside the `use` line at log:2"
    for files in ["pantry k log", "log k pantry"] {
      expect run_command(files) == refused("k:1: {message}\nk:3: {message}")
    }
  })
}

test "a reader that goes away ends the tool with 141" with scenarios {
  with_tool(() => {
    write_file("k", "menu potato: free of egg\nno equipment used")
    process = start_command("pantry k")
    process.close_output()
    expect process.wait_for_exit(1m) == 141
  })
}

test "a step into a batch gives the time and cites the make line" with scenarios {
  with_tool(() => {
    expect check_without_log("""
      recipe mash: potato
      2027-01-06 09:00 make mash: potato, butter or margarine
      menu mash: free of milk, free of soy
      """)
      == unsupported("""
        UNSUPPORTED mash: free of milk (k:3)
          contains milk
            butter is declared: contains milk (pantry:2)
            -> goes into mash at 2027-01-06 09:00 (k:2)

        UNSUPPORTED mash: free of soy (k:3)
          contains soy if a substitute is used
            margarine is declared: contains soy (pantry:3)
            -> may go into mash in place of butter at 2027-01-06 09:00 (k:2)

        {no_log}
        2 claims: 0 supported, 2 unsupported
        """)
  })
}

// Checks these records, in a file named k, without the pantry's.
fn check_alone(text: Str) -> CommandResult {
  write_file("k", text)
  run_command("k")
}

test "a discard ends a batch's contact, and a second make doesn't" with scenarios {
  with_tool(() => {
    expect check_alone("""
      allergens: shellfish
      product shrimp: contains shellfish
      product potato: contains nothing
      recipe fries: potato
      recipe crisps: potato
      equipment: fryer
      2027-01-06 08:00 clean fryer
      2027-01-06 11:00 use fryer: shrimp
      2027-01-06 11:30 make fries
      2027-01-06 11:30 make crisps
      2027-01-06 11:45 use fryer: fries, crisps
      2027-01-06 11:45 discard fries
      2027-01-06 22:00 discard fries
      2027-01-07 08:00 clean fryer
      2027-01-07 11:00 make fries
      2027-01-07 11:00 make crisps
      2027-01-07 11:15 use fryer: fries
      menu fries: free of shellfish
      menu crisps: free of shellfish
      """)
      == unsupported("""
        supported   fries: free of shellfish (k:18)
        UNSUPPORTED crisps: free of shellfish (k:19)
          may contain shellfish by contact
            shrimp is declared: contains shellfish (k:2)
            -> may leave traces on fryer at 2027-01-06 11:00 (k:8)
            -> may pass to crisps at 2027-01-06 11:45 (k:11)

        note: uses and batches from 2027-01-06 to 2027-01-07 are all read with the same recipes and declarations
        2 claims: 1 supported, 1 unsupported
        """)
  })
}

test "a batch takes the batches on hand, and a recipe with no make takes them all" with scenarios {
  with_tool(() => {
    expect check_alone("""
      allergens: milk, celery
      product butter: contains milk
      product mirepoix: contains celery
      product carrot: contains nothing
      recipe stock: mirepoix
      recipe soup: stock
      recipe gravy: stock
      recipe risotto: stock
      no equipment used
      2027-01-06 09:00 make stock: carrot, butter
      2027-01-06 22:00 discard stock
      2027-01-06 22:00 make soup
      2027-01-07 09:00 make gravy
      2027-01-07 09:00 make stock: carrot
      menu soup: free of milk
      menu gravy: free of milk, free of celery
      menu risotto: free of milk, free of celery
      """)
      == unsupported("""
        UNSUPPORTED soup: free of milk (k:15)
          contains milk
            butter is declared: contains milk (k:2)
            -> goes into stock at 2027-01-06 09:00 (k:10)
            -> goes into soup at 2027-01-06 22:00 (k:12)

        supported   gravy: free of milk (k:16)
        supported   gravy: free of celery (k:16)
        UNSUPPORTED risotto: free of milk (k:17)
          contains milk
            butter is declared: contains milk (k:2)
            -> goes into stock at 2027-01-06 09:00 (k:10)
            -> goes into risotto (k:8)

        UNSUPPORTED risotto: free of celery (k:17)
          contains celery
            mirepoix is declared: contains celery (k:3)
            -> goes into stock (k:5)
            -> goes into risotto (k:8)

        note: no use of equipment is recorded, so no contact was traced
        note: uses and batches from 2027-01-06 to 2027-01-07 are all read with the same recipes and declarations, except for batches with their own ingredients
        5 claims: 2 supported, 3 unsupported
        """)
  })
}

test "`or` takes what's on hand or else the recipe, and a kitchen-wide substitute takes both"
    with scenarios {
  with_tool(() => {
    expect check_alone("""
      allergens: fish, soy
      product bonito: contains fish
      product miso: contains soy
      product water: contains nothing
      recipe dashi: bonito
      recipe soup: water or dashi
      recipe sauce: water or dashi
      recipe broth: water
      substitute for broth: dashi
      no equipment used
      2027-01-06 09:00 make dashi: miso
      2027-01-06 10:00 make soup
      2027-01-06 22:00 discard dashi
      2027-01-07 10:00 make sauce
      2027-01-07 10:00 make broth
      menu soup: free of fish
      menu sauce: free of fish, free of soy
      menu broth: free of soy
      """)
      == unsupported("""
        supported   soup: free of fish (k:16)
        UNSUPPORTED sauce: free of fish (k:17)
          contains fish if a substitute is used
            bonito is declared: contains fish (k:2)
            -> goes into dashi (k:5)
            -> may go into sauce in place of water at 2027-01-07 10:00 (k:14)

        supported   sauce: free of soy (k:17)
        UNSUPPORTED broth: free of soy (k:18)
          contains soy if a substitute is used
            miso is declared: contains soy (k:3)
            -> goes into dashi at 2027-01-06 09:00 (k:11)
            -> may be used in place of broth (k:9)

        note: no use of equipment is recorded, so no contact was traced
        note: uses and batches from 2027-01-06 to 2027-01-07 are all read with the same recipes and declarations, except for batches with their own ingredients
        4 claims: 2 supported, 2 unsupported
        """)
  })
}

test "a batch takes in what its ingredients carry in that minute, and nothing later"
    with scenarios {
  with_tool(() => {
    expect check_alone("""
      allergens: sesame
      product tahini: contains sesame
      product onion: contains nothing
      recipe soup: onion
      recipe relish: onion
      equipment: board
      2027-01-07 08:00 clean board
      2027-01-07 09:00 use board: tahini
      2027-01-07 09:29 make soup
      2027-01-07 09:30 make relish
      2027-01-07 09:30 use board: onion
      menu soup: free of sesame
      menu relish: free of sesame
      """)
      == unsupported("""
        supported   soup: free of sesame (k:12)
        UNSUPPORTED relish: free of sesame (k:13)
          may contain sesame by contact
            tahini is declared: contains sesame (k:2)
            -> may leave traces on board at 2027-01-07 09:00 (k:8)
            -> may pass to onion at 2027-01-07 09:30 (k:11)
            -> goes into relish at 2027-01-07 09:30 (k:10)

        note: no use of equipment names soup (k:12)
        2 claims: 1 supported, 1 unsupported
        """)
  })
}

test "a use before the first make is refused" with scenarios {
  with_tool(() => {
    expect check_alone("""
      allergens: milk
      product butter: contains milk
      product carrot: contains nothing
      recipe stock: carrot
      equipment: pot
      2027-01-07 08:00 clean pot
      2027-01-07 08:30 use pot: butter
      2027-01-07 09:00 use pot: stock
      2027-01-07 09:01 make stock
      menu stock: free of milk
      """)
      == refused(`k:8: no batch of "stock" is on hand in that minute`)
  })
}

test "a dish that's all gone is refused" with scenarios {
  with_tool(() => {
    expect check_alone("""
      allergens: milk
      product butter: contains milk
      product carrot: contains nothing
      recipe soup: carrot
      no equipment used
      2027-01-07 09:00 make soup: carrot, butter
      2027-01-07 14:00 discard soup
      menu soup: free of milk
      """)
      == refused(`k:8: no batch of "soup" is left after the whole log`)
  })
}

test "a discarded batch still counts in the pot that it was in" with scenarios {
  with_tool(() => {
    expect check_alone("""
      allergens: milk
      product butter: contains milk
      product carrot: contains nothing
      product rice: contains nothing
      recipe stock: carrot
      equipment: pot, pan
      2027-01-06 08:00 clean pot
      2027-01-06 09:00 make stock: carrot, butter
      2027-01-06 09:00 use pot: stock
      2027-01-06 22:00 discard stock
      2027-01-07 08:00 clean pan
      2027-01-07 09:00 make stock
      2027-01-07 09:05 use pan: stock
      2027-01-07 10:00 use pot: rice
      menu stock: free of milk
      menu rice: free of milk
      """)
      == unsupported("""
        supported   stock: free of milk (k:15)
        UNSUPPORTED rice: free of milk (k:16)
          may contain milk by contact
            butter is declared: contains milk (k:2)
            -> goes into stock at 2027-01-06 09:00 (k:8)
            -> may leave traces on pot at 2027-01-06 09:00 (k:9)
            -> may pass to rice at 2027-01-07 10:00 (k:14)

        note: uses and batches from 2027-01-06 to 2027-01-07 are all read with the same recipes and declarations, except for batches with their own ingredients
        2 claims: 1 supported, 1 unsupported
        """)
  })
}

test "a discard in the minute of a make doesn't count, and gets a note" with scenarios {
  with_tool(() => {
    expect check_alone("""
      allergens: milk
      product butter: contains milk
      product carrot: contains nothing
      recipe stock: carrot
      recipe glaze: carrot
      no equipment used
      2027-01-06 09:00 make stock: butter
      2027-01-06 09:00 make glaze: butter
      2027-01-07 09:00 discard glaze, stock
      2027-01-07 09:00 make stock
      2027-01-07 09:01 make glaze
      2027-01-07 09:30 make glaze: mirin
      menu stock: free of milk
      menu glaze: free of milk
      """)
      == unsupported("""
        UNSUPPORTED stock: free of milk (k:13)
          contains milk
            butter is declared: contains milk (k:2)
            -> goes into stock at 2027-01-06 09:00 (k:7)

        UNSUPPORTED glaze: free of milk (k:14)
          unknown
            mirin has no declaration and no recipe (k:12)
            -> goes into glaze at 2027-01-07 09:30 (k:12)

        note: no use of equipment is recorded, so no contact was traced
        note: a discard of stock doesn't count, as it's in the same minute as a make (k:9)
        note: uses and batches from 2027-01-06 to 2027-01-07 are all read with the same recipes and declarations, except for batches with their own ingredients
        2 claims: 0 supported, 2 unsupported
        """)
  })
}

test "notes on discards are in the order written, between those on equipment and on dates"
    with scenarios {
  with_tool(() => {
    expect check("""
      recipe Stock: potato
      recipe soup: potato
      equipment: pot, wok
      2027-01-07 09:00 discard soup, stock
      2027-01-06 09:00 discard stock, soup
      2027-01-06 09:00 make stock
      2027-01-07 09:00 make stock
      2027-01-07 09:00 make soup
      2027-01-04 08:00 clean pot
      2027-01-04 09:00 use pot: potato
      2027-01-05 09:00 use pot: potato
      menu soup: free of milk
      """)
      == CommandResult {
        stdout: """
          supported   soup: free of milk (k:12)
          note: no use of wok is recorded (k:3)
          note: a discard of soup doesn't count, as it's in the same minute as a make (k:4)
          note: a discard of Stock doesn't count, as it's in the same minute as a make (k:4)
          note: a discard of Stock doesn't count, as it's in the same minute as a make (k:5)
          note: no use of equipment names soup (k:12)
          note: uses and batches from 2027-01-04 to 2027-01-07 are all read with the same recipes and declarations
          1 claim: 1 supported, 0 unsupported

          """,
      }
  })
}

test "makes and discards aren't uses of equipment" with scenarios {
  with_tool(() => {
    expect check("""
      recipe mash: potato
      2027-01-06 09:00 make mash
      2027-01-07 09:00 discard mash
      menu potato: free of milk
      """)
      == refused(log_needed)
  })
}

test "a step that cites a long use gives both times" with scenarios {
  with_tool(() => {
    expect check_alone("""
      allergens: shellfish
      product shrimp: contains shellfish
      product fries: contains nothing
      product crisps: contains nothing
      product tofu: contains nothing
      equipment: fryer
      2027-01-07 08:00 clean fryer
      2027-01-07 11:00 to 11:29 use fryer: crisps
      2027-01-07 11:30 to 12:10 use fryer: fries
      2027-01-07 11:45 use fryer: shrimp
      2027-01-07 12:11 clean fryer
      2027-01-07 12:12 to 12:20 use fryer: tofu
      menu crisps: free of shellfish
      menu fries: free of shellfish
      menu tofu: free of shellfish
      """)
      == unsupported("""
        supported   crisps: free of shellfish (k:13)
        UNSUPPORTED fries: free of shellfish (k:14)
          may contain shellfish by contact
            shrimp is declared: contains shellfish (k:2)
            -> may leave traces on fryer at 2027-01-07 11:45 (k:10)
            -> may pass to fries between 2027-01-07 11:30 and 12:10 (k:9)

        supported   tofu: free of shellfish (k:15)
        3 claims: 2 supported, 1 unsupported
        """)
  })
}

test "the end's date isn't printed if it's the start's, even if it was written" with scenarios {
  with_tool(() => {
    expect check_alone("""
      allergens: milk
      product rice: contains nothing
      equipment: steamer
      2027-01-07 09:00 to 2027-01-07 09:40 use steamer: rice
      menu rice: free of milk
      """)
      == unsupported("""
        UNSUPPORTED rice: free of milk (k:5)
          unknown
            steamer has no earlier cleaning on record (k:3)
            -> may pass to rice between 2027-01-07 09:00 and 09:40 (k:4)

        1 claim: 0 supported, 1 unsupported
        """)
  })
}

test "an end that's too early, can't be read or isn't on a use is a mistake at its line"
    with scenarios {
  with_tool(() => {
    kitchen = "allergens: milk\nproduct rice: contains nothing\nequipment: pot"
    menu = "menu rice: free of milk"
    too_early = "the end has to be later than the start, and needs its date if that's another day"
    expect check_alone(
      "{kitchen}\n2027-01-06 21:00 clean pot\n2027-01-06 22:00 to 06:00 use pot: rice\n{menu}"
    ) == refused("k:5: {too_early}")
    expect check_alone(
      "{kitchen}\n2027-01-07 08:00 clean pot\n2027-01-07 09:00 to 09:00 use pot: rice\n{menu}"
    ) == refused("k:5: {too_early}")
    expect check_alone(
      "{kitchen}\n2027-01-07 08:00 to 08:15 clean pot\n2027-01-07 09:00 use pot: rice\n{menu}"
    ) == refused("k:4: expected `use EQUIPMENT: FOOD, …`, since only a use may have an end")
    expect check_alone("{kitchen}\n2027-01-07 09:00 to 9:30 use pot: rice\n{menu}")
      == refused("k:4: expected an end after `to`, as in `12:10` or `2027-01-08 06:00`")
  })
}

test "a long use can't stand beside `no equipment used`" with scenarios {
  with_tool(() => {
    expect check_without_log("equipment: pot\n2027-01-07 09:00 to 10:00 use pot: potato")
      == refused("k:3: `no equipment used` can't stand beside the `use` line at k:2")
  })
}

test "a batch takes in what its ingredient picked up during a long use" with scenarios {
  with_tool(() => {
    expect check_alone("""
      allergens: sesame
      product buns: contains sesame
      product carrot: contains nothing
      recipe roast: carrot
      recipe soup: roast
      equipment: oven
      2027-01-07 08:00 clean oven
      2027-01-07 09:00 make roast
      2027-01-07 09:00 to 10:00 use oven: roast
      2027-01-07 09:50 to 10:20 use oven: buns
      2027-01-07 10:30 make soup
      2027-01-07 10:30 discard roast
      2027-01-07 11:00 make roast
      menu soup: free of sesame
      menu roast: free of sesame
      """)
      == unsupported("""
        UNSUPPORTED soup: free of sesame (k:14)
          may contain sesame by contact
            buns is declared: contains sesame (k:2)
            -> may leave traces on oven between 2027-01-07 09:50 and 10:20 (k:10)
            -> may pass to roast between 2027-01-07 09:00 and 10:00 (k:9)
            -> goes into soup at 2027-01-07 10:30 (k:11)

        supported   roast: free of sesame (k:15)
        2 claims: 1 supported, 1 unsupported
        """)
  })
}

test "a long use of a food that's gone by its end is refused" with scenarios {
  with_tool(() => {
    expect check_alone("""
      allergens: milk
      product rice: contains nothing
      equipment: pot
      recipe congee: rice
      2027-01-07 08:00 clean pot
      2027-01-07 09:00 make congee
      2027-01-07 09:00 to 12:00 use pot: congee
      2027-01-07 11:00 discard congee
      menu rice: free of milk
      """)
      == refused(`k:7: no batch of "congee" is on hand when the use ends`)
  })
}

test "a use that runs overnight is cited with both dates, and both count for the note"
    with scenarios {
  with_tool(() => {
    expect check_alone("""
      allergens: fish
      product bones: contains fish
      product carrot: contains nothing
      recipe stock: carrot
      equipment: pot
      2027-01-06 21:00 clean pot
      2027-01-06 22:00 to 2027-01-07 06:00 use pot: stock, bones
      menu stock: free of fish
      """)
      == unsupported("""
        UNSUPPORTED stock: free of fish (k:8)
          may contain fish by contact
            bones is declared: contains fish (k:2)
            -> may leave traces on pot between 2027-01-06 22:00 and 2027-01-07 06:00 (k:7)
            -> may pass to stock between 2027-01-06 22:00 and 2027-01-07 06:00 (k:7)

        note: uses from 2027-01-06 to 2027-01-07 are all read with the same recipes and declarations
        1 claim: 0 supported, 1 unsupported
        """)
  })
}

test "a cleaning in any minute of a long use doesn't count, and gets a note" with scenarios {
  with_tool(() => {
    expect check("""
      equipment: pan
      2027-01-07 08:00 clean pan
      2027-01-07 09:59 use pan: butter
      2027-01-07 10:00 to 11:00 use pan: margarine
      2027-01-07 10:30 clean pan
      2027-01-07 11:00 clean pan
      2027-01-07 12:00 use pan: potato
      2027-01-07 12:01 clean pan
      menu potato: free of milk
      """)
      == unsupported("""
        UNSUPPORTED potato: free of milk (k:9)
          may contain milk by contact
            butter is declared: contains milk (pantry:2)
            -> may leave traces on pan at 2027-01-07 09:59 (k:3)
            -> may pass to margarine between 2027-01-07 10:00 and 11:00 (k:4)
            -> may leave traces on pan between 2027-01-07 10:00 and 11:00 (k:4)
            -> may pass to potato at 2027-01-07 12:00 (k:7)

        note: a cleaning of pan doesn't count, as it's in the same minute as a use (k:5)
        note: a cleaning of pan doesn't count, as it's in the same minute as a use (k:6)
        1 claim: 0 supported, 1 unsupported
        """)
  })
}

test "a batch that's older than every use gets the note on dates" with scenarios {
  with_tool(() => {
    expect check_alone("""
      allergens: milk
      product rice: contains nothing
      recipe stock: rice
      equipment: pot
      2027-01-04 09:00 make stock
      2027-01-07 08:00 clean pot
      2027-01-07 09:00 use pot: stock
      menu stock: free of milk
      """)
      == supported("""
        supported   stock: free of milk (k:8)
        note: uses and batches from 2027-01-04 to 2027-01-07 are all read with the same recipes and declarations
        1 claim: 1 supported, 0 unsupported
        """)
  })
}

test "an addition with no make is refused, and so can't erase the recipe" with scenarios {
  with_tool(() => {
    expect check_alone("""
      allergens: milk
      product butter: contains milk
      product rice: contains nothing
      recipe soup: butter
      equipment: pot
      2027-01-07 08:00 clean pot
      2027-01-07 12:00 use pot: soup
      2027-01-07 12:00 add to soup: rice
      menu soup: free of milk
      """)
      == refused("k:8: \"soup\" has no `make` line")
  })
}

test "an addition adds to what's on hand, from its minute on" with scenarios {
  with_tool(() => {
    expect check_alone("""
      allergens: milk, sesame
      product butter: contains milk
      product tahini: contains sesame
      product rice: contains nothing
      recipe soup: butter
      recipe sauce: soup
      no equipment used
      2027-01-07 09:00 make soup
      2027-01-07 11:59 make sauce
      2027-01-07 12:00 add to soup: rice or tahini
      menu soup: free of milk, free of sesame
      menu sauce: free of sesame
      """)
      == unsupported("""
        UNSUPPORTED soup: free of milk (k:11)
          contains milk
            butter is declared: contains milk (k:2)
            -> goes into soup at 2027-01-07 09:00 (k:8)

        UNSUPPORTED soup: free of sesame (k:11)
          contains sesame if a substitute is used
            tahini is declared: contains sesame (k:3)
            -> may go into soup in place of rice at 2027-01-07 12:00 (k:10)

        supported   sauce: free of sesame (k:12)
        note: no use of equipment is recorded, so no contact was traced
        3 claims: 1 supported, 2 unsupported
        """)
  })
}

test "an addition needs a batch on hand, and another addition isn't one" with scenarios {
  with_tool(() => {
    expect check_alone("""
      allergens: milk
      product butter: contains milk
      product rice: contains nothing
      recipe soup: butter
      no equipment used
      2027-01-07 09:00 make soup
      2027-01-07 11:59 discard soup
      2027-01-07 12:00 add to soup: rice
      2027-01-07 12:00 add to soup: rice
      2027-01-07 12:01 make soup
      menu soup: free of milk
      """)
      == refused("""
        k:8: no batch of "soup" is on hand in that minute
        k:9: no batch of "soup" is on hand in that minute
        """)
  })
}

test "a discard in the minute of an addition counts, and ends the addition too" with scenarios {
  with_tool(() => {
    expect check_alone("""
      allergens: milk
      product butter: contains milk
      product rice: contains nothing
      recipe soup: rice
      recipe sauce: soup
      no equipment used
      2027-01-06 09:00 make soup
      2027-01-06 12:00 discard soup
      2027-01-06 12:00 add to soup: butter
      2027-01-06 12:00 make sauce
      2027-01-07 09:00 make soup
      menu soup: free of milk
      menu sauce: free of milk
      """)
      == unsupported("""
        supported   soup: free of milk (k:12)
        UNSUPPORTED sauce: free of milk (k:13)
          contains milk
            butter is declared: contains milk (k:2)
            -> goes into soup at 2027-01-06 12:00 (k:9)
            -> goes into sauce at 2027-01-06 12:00 (k:10)

        note: no use of equipment is recorded, so no contact was traced
        note: uses and batches from 2027-01-06 to 2027-01-07 are all read with the same recipes and declarations, except for batches with their own ingredients
        2 claims: 1 supported, 1 unsupported
        """)
  })
}

test "a batch that's made during a long use of its ingredient gets a note" with scenarios {
  with_tool(() => {
    expect check_alone("""
      allergens: milk
      product butter: contains milk
      product rice: contains nothing
      product oil: contains nothing
      recipe stock: rice
      equipment: pot
      2027-01-07 08:00 clean pot
      2027-01-07 09:00 make stock
      2027-01-07 09:00 to 12:00 use pot: rice
      2027-01-07 10:00 use pot: butter
      recipe salad: oil
      2027-01-07 09:30 make salad: oil or rice
      recipe congee: rice
      2027-01-07 09:30 make congee
      2027-01-07 11:00 use pot: congee
      recipe cake: rice
      2027-01-07 12:00 make cake
      2027-01-07 12:00 discard cake
      menu stock: free of milk
      """)
      == supported("""
        supported   stock: free of milk (k:19)
        note: a discard of cake doesn't count, as it's in the same minute as a make (k:18)
        note: stock is made during a long use of rice, and misses what rice picks up later (k:8)
        note: salad is made during a long use of rice, and misses what rice picks up later (k:12)
        note: no use of equipment names stock (k:19)
        1 claim: 1 supported, 0 unsupported
        """)
  })
}

test "a supported dish that no use names gets a note" with scenarios {
  with_tool(() => {
    expect check_alone("""
      allergens: milk, egg
      product butter: contains milk
      product rice: contains nothing
      product cream: contains milk
      equipment: pot
      2027-01-07 08:00 clean pot
      2027-01-07 09:00 use pot: butter
      menu rice: free of milk
      menu cream: free of milk
      menu butter: free of egg
      menu ghee: free of egg
      menu rice: free of egg
      recipe ghee: butter
      """)
      == unsupported("""
        supported   rice: free of milk (k:8)
        UNSUPPORTED cream: free of milk (k:9)
          contains milk
            cream is declared: contains milk (k:4)

        supported   butter: free of egg (k:10)
        supported   ghee: free of egg (k:11)
        supported   rice: free of egg (k:12)
        note: no use of equipment names rice (k:8)
        note: no use of equipment names ghee (k:11)
        5 claims: 4 supported, 1 unsupported
        """)
  })
}

test "notes on batches and then on dishes come between those on discards and on dates"
    with scenarios {
  with_tool(() => {
    expect check("""
      menu soup: free of milk
      menu stock: free of milk
      recipe Stock: potato
      recipe soup: margarine
      equipment: pot
      2027-01-07 05:59 add to soup: margarine or POTATO
      2027-01-06 22:00 make stock
      2027-01-06 22:00 make soup
      2027-01-06 22:00 discard soup
      2027-01-06 21:00 clean pot
      2027-01-06 22:00 to 2027-01-07 06:00 use pot: potato
      """)
      == supported("""
        supported   soup: free of milk (k:1)
        supported   stock: free of milk (k:2)
        note: a discard of soup doesn't count, as it's in the same minute as a make (k:9)
        note: soup is made during a long use of potato, and misses what potato picks up later (k:6)
        note: Stock is made during a long use of potato, and misses what potato picks up later (k:7)
        note: no use of equipment names soup (k:1)
        note: no use of equipment names Stock (k:2)
        note: uses and batches from 2027-01-06 to 2027-01-07 are all read with the same recipes and declarations, except for batches with their own ingredients
        2 claims: 2 supported, 0 unsupported
        """)
  })
}

test "frying oil carries contact past a cleaning if it's in one long use" with scenarios {
  with_tool(() => {
    expect check_alone("""
      allergens: milk
      product butter: contains milk
      product oil: contains nothing
      product potato: contains nothing
      recipe fritter: butter, oil
      recipe fries: potato, oil
      equipment: pot
      2027-01-07 08:00 clean pot
      2027-01-07 08:30 to 11:30 use pot: oil
      2027-01-07 09:00 use pot: fritter
      2027-01-07 10:00 clean pot
      2027-01-07 11:00 use pot: fries
      menu fries: free of milk
      """)
      == unsupported("""
        UNSUPPORTED fries: free of milk (k:13)
          may contain milk by contact
            butter is declared: contains milk (k:2)
            -> goes into fritter (k:5)
            -> may leave traces on pot at 2027-01-07 09:00 (k:10)
            -> may pass to oil between 2027-01-07 08:30 and 11:30 (k:9)
            -> goes into fries (k:6)

        note: a cleaning of pot doesn't count, as it's in the same minute as a use (k:11)
        1 claim: 0 supported, 1 unsupported
        """)
  })
}

test "a member counts against its group at any depth, and a group leaves its members unknown"
    with scenarios {
  with_tool(() => {
    expect check_alone("""
      allergens: gluten, wheat, barley, spelt
      group gluten: wheat, barley
      group wheat: spelt
      product flour: contains spelt
      product malt: contains gluten
      product oats: contains nothing; may contain barley
      no equipment used
      menu flour: free of gluten, free of barley
      menu malt: free of barley
      menu oats: free of gluten
      """)
      == unsupported("""
        UNSUPPORTED flour: free of gluten (k:8)
          contains spelt
            flour is declared: contains spelt (k:4)

        supported   flour: free of barley (k:8)
        UNSUPPORTED malt: free of barley (k:9)
          unknown as to barley
            malt is declared: contains gluten (k:5)

        UNSUPPORTED oats: free of gluten (k:10)
          may contain barley
            oats is declared: may contain barley (k:6)

        note: no use of equipment is recorded, so no contact was traced
        4 claims: 1 supported, 3 unsupported
        """)
  })
}

test "the records may be in several files, with any line endings, capitals and spacing"
    with scenarios {
  with_tool(() => {
    write_file(
      "menu",
      "# Thursday\r\n\r\nMENU  onion SOUP: Free Of milk\r\nmenu oil: free of meat, free of milk\r\n",
    )
    write_file(
      "pantry",
      "allergens: milk, meat\nproduct Bouillon: no declaration\nproduct oil: contains nothing; unknown meat\nrecipe Onion Soup: oil, bouillon\nno equipment used",
    )
    expect run_command("menu pantry") == unsupported("""
      UNSUPPORTED onion SOUP: free of milk (menu:3)
        unknown
          Bouillon has no declaration (pantry:2)
          -> goes into Onion Soup (pantry:4)

      UNSUPPORTED oil: free of meat (menu:4)
        unknown as to meat
          oil is declared: unknown meat (pantry:3)

      supported   oil: free of milk (menu:4)
      note: no use of equipment is recorded, so no contact was traced
      3 claims: 1 supported, 2 unsupported
      """)
  })
}

test "every kind of note comes in its order" with scenarios {
  with_tool(() => {
    expect check_alone("""
      allergens: milk
      product rice: contains nothing
      product oil: contains nothing
      recipe Soup: oil
      equipment: pot, wok
      menu soup: free of milk
      2027-01-07 10:00 add to soup: rice
      2027-01-06 20:00 make soup
      2027-01-06 20:00 discard soup
      2027-01-07 08:00 clean pot
      2027-01-07 09:00 to 12:00 use pot: rice
      2027-01-07 11:00 clean pot
      """)
      == supported("""
        supported   soup: free of milk (k:6)
        note: a cleaning of pot doesn't count, as it's in the same minute as a use (k:12)
        note: no use of wok is recorded (k:5)
        note: a discard of Soup doesn't count, as it's in the same minute as a make (k:9)
        note: Soup is made during a long use of rice, and misses what rice picks up later (k:7)
        note: no use of equipment names Soup (k:6)
        note: uses and batches from 2027-01-06 to 2027-01-07 are all read with the same recipes and declarations, except for batches with their own ingredients
        1 claim: 1 supported, 0 unsupported
        """)
  })
}

test "a batch that's made again during a long use picks up what the discarded one left"
    with scenarios {
  with_tool(() => {
    expect check_alone("""
      allergens: milk
      product butter: contains milk
      product rice: contains nothing
      recipe roux: rice
      equipment: pot
      2027-01-07 08:00 clean pot
      2027-01-07 09:00 make roux: butter
      2027-01-07 09:00 to 13:00 use pot: roux
      2027-01-07 10:00 discard roux
      2027-01-07 11:00 clean pot
      2027-01-07 12:00 make roux
      menu roux: free of milk
      """)
      == unsupported("""
        UNSUPPORTED roux: free of milk (k:12)
          may contain milk by contact
            butter is declared: contains milk (k:2)
            -> goes into roux at 2027-01-07 09:00 (k:7)
            -> may leave traces on pot between 2027-01-07 09:00 and 13:00 (k:8)
            -> may pass to roux between 2027-01-07 09:00 and 13:00 (k:8)

        note: a cleaning of pot doesn't count, as it's in the same minute as a use (k:10)
        1 claim: 0 supported, 1 unsupported
        """)
  })
}

test "a food that's its own substitute brings in its recipe, and no discarded batch"
    with scenarios {
  with_tool(() => {
    expect check_alone("""
      allergens: milk, soy
      product butter: contains milk
      product miso: contains soy
      product carrot: contains nothing
      recipe stock: miso
      substitute for stock: stock
      no equipment used
      2027-01-07 09:00 make stock: butter
      2027-01-07 10:00 discard stock
      2027-01-07 11:00 make stock: carrot
      menu stock: free of milk, free of soy
      """)
      == unsupported("""
        supported   stock: free of milk (k:11)
        UNSUPPORTED stock: free of soy (k:11)
          contains soy if a substitute is used
            miso is declared: contains soy (k:3)
            -> goes into stock (k:5)
            -> may be used in place of stock (k:6)

        note: no use of equipment is recorded, so no contact was traced
        2 claims: 1 supported, 1 unsupported
        """)
  })
}

test "an addition can't make a food from itself" with scenarios {
  with_tool(() => {
    expect check_alone("""
      allergens: milk
      product carrot: contains nothing
      recipe stock: carrot
      recipe soup: stock
      no equipment used
      2027-01-07 09:00 make stock
      2027-01-07 10:00 add to stock: carrot or soup
      menu soup: free of milk
      """)
      == refused(`k:7: stock uses soup uses stock: record an earlier batch under a name of its own`)
  })
}

test "a substitute for a misspelled food stops the check" with scenarios {
  with_tool(() => {
    expect check_alone("""
      allergens: milk
      product butter: contains milk
      product oil: contains nothing
      recipe fries: oil
      substitute for oyl: butter
      no equipment used
      menu fries: free of milk
      """)
      == refused(`k:5: "oyl" isn't a product, a recipe or an ingredient`)
  })
}

test "a food that's both a product and a recipe stops the check" with scenarios {
  with_tool(() => {
    expect check_alone("""
      allergens: milk
      product stock: contains nothing
      product butter: contains milk
      recipe Stock: butter
      no equipment used
      menu stock: free of milk
      """)
      == refused(`k:4: "Stock" already has a record, at k:2`)
  })
}
