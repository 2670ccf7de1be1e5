// These tests run the real main on a simulated machine. They try the command itself, and their
// helpers also serve notes.tests and the files in cases/, which have one subject each.
import server/scenarios { CommandResult, run_command, start_command, write_file }

const pantry = """
  allergens: milk, egg, soy, sesame
  product butter: contains milk
  product margarine: contains soy
  product bun: contains egg, milk; may contain sesame; unknown soy
  product potato: contains nothing
  product spice mix: no declaration
  """

const example: [(Str, [u8])] = embed "../example/"
pub const no_log = "note: no use of equipment is recorded, so no contact was traced"

pub const log_needed =
  "menucheck: there's no `use` line, so give the log, or write `no equipment used`"

pub fn with_tool(scene: fn()) {
  scenarios.run(main, autostart: false, files: [("pantry", pantry)], scene)
}

// Checks these records, in a file named k, along with the pantry's.
pub fn check(text: Str) -> CommandResult {
  write_file("k", text)
  run_command("pantry k")
}

pub fn check_without_log(text: Str) -> CommandResult { check("{text}\nno equipment used") }

// Checks these records, in a file named k, without the pantry's.
pub fn check_alone(text: Str) -> CommandResult {
  write_file("k", text)
  run_command("k")
}

pub fn supported(report_text: Str) -> CommandResult { CommandResult { stdout: "{report_text}\n" } }

pub fn unsupported(report_text: Str) -> CommandResult {
  CommandResult { exit_code: 1, stdout: "{report_text}\n" }
}

pub fn refused(message: Str) -> CommandResult {
  CommandResult { exit_code: 2, stderr: "{message}\n" }
}

test "a menu that the records support passes" with scenarios {
  with_tool(() => {
    expect check_without_log("recipe mash: potato, butter\nmenu mash: free of egg") == supported("""
      supported   mash: free of egg (k:2)
      {no_log}
      1 claim: 1 supported, 0 unsupported
      """)
  })
}

test "the records may be in several files, with any line endings, capitals and spacing"
    with scenarios {
  with_tool(() => {
    write_file(
      "menu",
      "# Thursday\r\n\r\nMENU  onion SOUP: Free Of milk\r\nmenu oil: free of meat, free of milk\r\n",
    )
    write_file(
      "pantry",
      "allergens: milk, meat\nproduct Bouillon: no declaration\nproduct oil: contains nothing; unknown meat\nrecipe Onion Soup: oil, bouillon\nno equipment used",
    )
    expect run_command("menu pantry") == unsupported("""
      UNSUPPORTED onion SOUP: free of milk (menu:3)
        unknown
          Bouillon has no declaration (pantry:2)
          -> goes into Onion Soup (pantry:4)

      UNSUPPORTED oil: free of meat (menu:4)
        unknown as to meat
          oil is declared: unknown meat (pantry:3)

      supported   oil: free of milk (menu:4)
      note: no use of equipment is recorded, so no contact was traced
      3 claims: 1 supported, 2 unsupported
      """)
  })
}

test "no verdict is given on records that can't be checked" with scenarios {
  with_tool(() => {
    expect check("menu potato: free of egg\nrecipe a:\nrecipe : b")
      == refused("k:2: a name is missing\nk:3: a name is missing")
    expect check("menu potato: free of eggs")
      == refused("k:1: \"eggs\" isn't in an `allergens` line")
    expect check("") == refused("menucheck: there's no `menu` line, so there's nothing to check")
    expect run_command("pantry x") == refused("menucheck: x: no such file or folder")
    expect run_command("").exit_code == 2
  })
}

test "a reader that goes away ends the tool with 141" with scenarios {
  with_tool(() => {
    write_file("k", "menu potato: free of egg\nno equipment used")
    process = start_command("pantry k")
    process.close_output()
    expect process.wait_for_exit(1m) == 141
  })
}

test "the first report in README.md" with scenarios {
  with_tool(() => {
    kitchen = """
      allergens: milk, shellfish
      product shrimp: contains shellfish
      product potato: contains nothing
      recipe fries: potato
      equipment: fryer
      2027-01-07 08:00 clean fryer
      2027-01-07 11:30 use fryer: shrimp
      2027-01-07 11:45 use fryer: fries
      menu fries: free of milk, free of shellfish
      """

    write_file("kitchen.txt", kitchen)
    expect run_command("kitchen.txt") == unsupported("""
      supported   fries: free of milk (kitchen.txt:9)
      UNSUPPORTED fries: free of shellfish (kitchen.txt:9)
        may contain shellfish by contact
          shrimp is declared: contains shellfish (kitchen.txt:2)
          -> may leave traces on fryer at 2027-01-07 11:30 (kitchen.txt:7)
          -> may pass to fries at 2027-01-07 11:45 (kitchen.txt:8)

      2 claims: 1 supported, 1 unsupported
      """)

    write_file("kitchen.txt", "{kitchen}\n2027-01-07 11:40 clean fryer")
    expect run_command("kitchen.txt") == supported("""
      supported   fries: free of milk (kitchen.txt:9)
      supported   fries: free of shellfish (kitchen.txt:9)
      2 claims: 2 supported, 0 unsupported
      """)
  })
}

test "the example in README.md" with scenarios {
  with_tool(() => {
    for (name, contents) in example { write_file(name, contents) }
    result = run_command("suppliers.txt recipes.txt log.txt menu.txt")
    expect result.exit_code == 1 and result.stdout.ends_with("3 supported, 3 unsupported\n")
    expect result.stdout.starts_with("""
      supported   fries: free of milk (menu.txt:1)
      UNSUPPORTED fries: free of shellfish (menu.txt:1)
        may contain shellfish by contact
          shrimp is declared: contains shellfish (suppliers.txt:7)
          -> goes into tempura (recipes.txt:2)
          -> may leave traces on fryer at 2027-01-07 11:30 (log.txt:16)
          -> may pass to fries at 2027-01-07 11:45 (log.txt:17)
      """)
    expect result.stdout.contains("""
        contains milk
          butter is declared: contains milk (suppliers.txt:11)
          -> goes into stock at 2027-01-06 09:00 (log.txt:5)
          -> goes into soup at 2027-01-06 15:00 (log.txt:7)

      supported   stock: vegan (menu.txt:4)
      """)
  })
}

test "the example is refused without its log" with scenarios {
  with_tool(() => {
    for (name, contents) in example { write_file(name, contents) }
    expect run_command("suppliers.txt recipes.txt menu.txt") == refused(log_needed)
  })
}
