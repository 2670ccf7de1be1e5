fn named(text: Str) -> Name { Name { text, key: text.lower_ascii() } }

fn only(text: Str) -> Ingredient { Ingredient { name: named(text), alternatives: [] } }

fn declared(presence: Presence, allergen: Str) -> Declared {
  Declared { presence, allergen: named(allergen) }
}

fn intake(kind: IntakeKind, at: Minute, food: Name, list: List<Ingredient>?) -> Statement {
  :intake(Intake { kind, at, food, list })
}

test "a declaration keeps its three kinds of mention apart" {
  declaration: List<Declared> = [
    declared(:contains, "soy"),
    declared(:contains, "wheat"),
    declared(:may_contain, "sesame"),
    declared(:unknown, "fish"),
  ]

  expect parse_line("product soy sauce: contains soy, wheat; may contain sesame; unknown fish")
    == :product(named("soy sauce"), declaration)
}

test "containing nothing isn't the same as having no declaration" {
  expect parse_line("product salt: contains nothing") == :product(named("salt"), List<Declared>())
  expect parse_line("product salt: no declaration") == :product(named("salt"), none)
}

test "case and spacing don't matter" {
  expect parse_line("\tRECIPE  Fish\u{a0}Stock :Cod ,  water ")
    == :recipe(named("Fish Stock"), [only("Cod"), only("water")])
  expect parse_line("Menu soup: Free Of milk") == :menu(named("soup"), [:free_of(named("milk"))])
  expect parse_line(" No  Equipment\tUsed ") == :no_equipment_used
  expect parse_name("CRE\u{300}ME").key == parse_name("crème").key
}

test "a # inside a line doesn't hide what follows it" {
  expect parse_line("recipe dough: #2 flour, egg")
    == :recipe(named("dough"), [only("#2 flour"), only("egg")])
}

test "only the whole word `or` separates substitutes" {
  fat = Ingredient { name: named("lard"), alternatives: [named("corn oil"), named("ghee")] }
  expect parse_line("recipe a: orange, lard or corn oil OR ghee")
    == :recipe(named("a"), [only("orange"), fat])
}

test "a log entry has a date and a time" {
  expect parse_line("1970-01-02 01:05 clean fryer 2") == :clean(1505, named("fryer 2"))
  expect parse_line("1969-12-31 23:59 use wok: rice, egg")
    == :use(Period.at(-1), named("wok"), [named("rice"), named("egg")])
}

test "a use may have an end, which is on the start's date unless it has its own" {
  rice: List<Name> = [named("rice")]
  expect parse_line("1970-01-02 01:05 {each("to", "TO", "to 1970-01-02")} 01:06 use wok: rice")
    == :use(Period { start: 1505, end: 1506 }, named("wok"), rice)
  expect parse_line("1969-12-31 23:59  to\t1970-01-02 00:00 Use wok: rice")
    == :use(Period { start: -1, end: 1440 }, named("wok"), rice)
}

test "an end is refused unless it can be read, is later than the start, and is on a use" {
  rest = each(
    "to",
    "to 11:00",
    "to 2027-01-08",
    "to use pot: rice",
    "to noon use pot: rice",
    "to 24:00 use pot: rice",
    "to 11:00:30 use pot: rice",
    "to 11:00 pm use pot: rice",
    "to 2027-01-08 use pot: rice",
    "to 2027-01-08 6:00 use pot: rice",
    "to 2027-02-30 11:00 use pot: rice",
    "to 11:00 to 12:00 use pot: rice",
    "to11:00 use pot: rice",
    "to 10:00 use pot: rice",
    "to 09:59 use pot: rice",
    "to 2027-01-07 10:00 use pot: rice",
    "to 2027-01-06 11:00 use pot: rice",
    "to 11:00 use pot",
    "to 11:00 clean pot",
    "to 11:00 make stock",
    "to 11:00 make stock: carrot",
    "to 11:00 add to stock: carrot",
    "to 2027-01-08 06:00 discard stock",
  )

  expect parse_line("2027-01-07 10:00 {rest}") fails BadLine { .. }
}

test "a batch may have a list of its own, and a discard may have several foods" {
  fat = Ingredient { name: named("butter"), alternatives: [named("oil")] }
  list: List<Ingredient> = [only("carrot"), fat]
  expect parse_line("1970-01-01 00:05 make fish stock")
    == intake(:make, 5, named("fish stock"), none)
  expect parse_line("1970-01-01 00:05 Make stock : carrot, butter or oil")
    == intake(:make, 5, named("stock"), list)
  expect parse_line("1970-01-01 00:05 DISCARD stock, soup")
    == :discard(5, [named("stock"), named("soup")])
}

test "an addition has a food and a list" {
  fat = Ingredient { name: named("butter"), alternatives: [named("oil")] }
  expect parse_line("1970-01-01 00:05 Add  TO fish stock : carrot, butter or oil")
    == intake(:addition, 5, named("fish stock"), [only("carrot"), fat])
}

test "a line that can't be read is refused" {
  line = each(
    "salt",
    "recipes soup: water",
    "recipe: water",
    "recipe soup:",
    "recipe soup: water,",
    "recipe soup: water; salt",
    "recipe a, b: water",
    "recipe soup: water or",
    "recipe soup: or water",
    "recipe soup or salad: water",
    "substitute butter: lard",
    "substitute for butter: lard or oil",
    "diet vegan: milk",
    "diet: vegan",
    "diets:",
    "diets: vegan,",
    "diets: free of milk",
    "diets vegan: free of milk",
    "group gluten:",
    "10:00 clean fryer",
    "2027-01-07",
    "2027-01-07 10:00",
    "2027-02-30 10:00 clean fryer",
    "2027-01-07 1:30 clean fryer",
    "2027-01-07 24:00 clean fryer",
    "2027-01-07 10:00:30 clean fryer",
    "2027-01-07 01:30 pm clean fryer",
    "2027-01-07 10:00 wipe fryer",
    "2027-01-07 10:00 clean fryer: badly",
    "2027-01-07 10:00 use fryer",
    "2027-01-07 10:00 use fryer:",
    "make stock: carrot",
    "2027-01-07 10:00 make",
    "2027-01-07 10:00 make: carrot",
    "2027-01-07 10:00 make stock:",
    "2027-01-07 10:00 make stock, soup",
    "2027-01-07 10:00 make stock: carrot or",
    "2027-01-07 10:00 make stock: carrot: butter",
    "add to stock: carrot",
    "2027-01-07 10:00 add stock: carrot",
    "2027-01-07 10:00 add carrot to stock",
    "2027-01-07 10:00 add to: carrot",
    "2027-01-07 10:00 add to stock",
    "2027-01-07 10:00 add to stock:",
    "2027-01-07 10:00 add to stock, soup: carrot",
    "2027-01-07 10:00 discard",
    "2027-01-07 10:00 discard stock,",
    "2027-01-07 10:00 discard stock: half",
    "2027-01-07 10:00 discard stock or soup",
    "no equipment",
    "no equipment used but the fryer",
    "no equipment used: fryer",
    "allergens extra: milk",
    "product salt:",
    "product salt: contains",
    "product salt: may contain milk",
    "product salt: no declaration; contains milk",
    "product salt: contains nothing; traces of milk",
    "menu soup:",
    "menu soup: free of",
    "# note\rproduct salt: contains milk",
    "recipe \u{1b}[2J: water",
  )

  expect parse_line(line) fails BadLine { .. }
}

fn is_accepted(line: Str) -> Bool {
  _ = parse_line(line) catch _ { return false }
  true
}

test "a name that can be given means the same wherever it's used, even if it has keywords" {
  words = "x or free of contains nothing may contain unknown no declaration use clean for make add discard to".words()
    .list()
  text = "{each(words)}{each("", " of", " contain", " declaration")}{each("", " x")}"
  name = named(text)
  if is_accepted("diets: {text}") or is_accepted("diet {text}: free of x") {
    expect parse_line("diets: x, {text}") == :diets([named("x"), name])
    expect parse_line("diet {text}: free of x") == :diet(name, [named("x")])
    expect parse_line("menu x: {text}") == :menu(named("x"), [:diet(name)])
  }

  if is_accepted("allergens: {text}") {
    expect parse_line("menu x: free of {text}") == :menu(named("x"), [:free_of(name)])
    expect parse_line("diet x: free of {text}") == :diet(named("x"), [name])
    expect parse_line("group {text}: {text}") == :group(name, [name])
    expect parse_line("product x: contains {text}; may contain {text}; unknown {text}")
      == :product(named("x"), Presence.all.map(presence => declared(presence, text)))
  }

  if is_accepted("product {text}: no declaration") or is_accepted("equipment: {text}") {
    expect parse_line("recipe {text}: {text}") == :recipe(name, [only(text)])
    expect parse_line("substitute for {text}: {text}") == :substitute(name, [name])
    expect parse_line("menu {text}: x") == :menu(name, [:diet(named("x"))])
    expect parse_line("1970-01-01 00:00 use {text}: {text}") == :use(Period.at(0), name, [name])
    expect parse_line("1970-01-01 00:00 clean {text}") == :clean(0, name)
    expect parse_line("1970-01-01 00:00 make {text}") == intake(:make, 0, name, none)
    expect parse_line("1970-01-01 00:00 add to {text}: {text}")
      == intake(:addition, 0, name, [only(text)])
    expect parse_line("1970-01-01 00:00 discard {text}") == :discard(0, [name])
  }
}

test "every line is counted, and reading goes on after a mistake" {
  var records = List<Record>(), mistakes = List<Mistake>()
  parse("a", "\u{feff}# note\r\n\r\nwhat?\r\nallergens: milk", edit records, edit mistakes)
  expect mistakes.map(mistake => "{mistake.citation}") == ["a:3"]
  expect records.map(record => "{record.citation}") == ["a:4"]
}
