import ./records { Mistake, Mistakes }

fn audit_of(lines: List<Text>) -> Audit {
  var parsed = List<Record>(), bad_lines = List<Mistake>()
  records.parse("k", lines.join("\n"), edit parsed, edit bad_lines)
  expect bad_lines.is_empty()
  Audit(parsed)
}

// Returns the mistakes in the lines, which needn't have a menu or a log.
fn mistakes(lines: List<Text>) -> List<Text> {
  _ = audit_of(lines) catch e {
    if e is Mistakes(found) {
      return found.all.map(each => "{each.citation}: {each.message}")
    }
  }

  []
}

// Names the sources that stand against the menu's first claim.
fn sources(lines: List<Text>) -> List<Text> {
  Audit { kitchen, claims, .. } = audit_of(lines)
  kitchen.findings(claims[0].plate, claims[0].ruled_out)
    .map(finding => kitchen.places[finding.source].name)
}

fn sources_without_log(lines: List<Text>) -> List<Text> { sources(lines + ["no equipment used"]) }

// Adds a day's log to the kitchen's lines. Each entry begins with its time.
fn with_log(kitchen: List<Text>, entries: List<Text>) -> List<Text> {
  kitchen + entries.map(entry => "2027-01-07 {entry}")
}

test "names are joined in any order and any case" {
  expect sources_without_log([
    "menu Soup: free of MILK",
    "recipe soup: Roux, water",
    "recipe roux: butter",
    "product Butter: contains milk",
    "product water: contains nothing",
    "allergens: Milk",
  ]) == ["Butter"]
}

test "an ingredient or a dish with no record is unknown" {
  expect sources_without_log(["allergens: milk", "menu soup: free of milk", "recipe soup: stock"])
    == ["stock"]
  expect sources_without_log(["allergens: milk", "menu soup: free of milk"]) == ["soup"]
}

test "only the first round that has mistakes is reported, with one for each line at fault" {
  // Each round has the lines that fail it, in the order that they're reported.
  rounds: List<List<Text>> = [
    ["diets: vegn"],
    ["group nuts: milk"],
    ["product rice: no declaration"],
    ["2027-01-07 09:00 discard oats", "2027-01-07 09:00 make rice"],
    ["menu rice: free of mlik"],
    ["2027-01-07 09:00 clean wok", "substitute for oyl: rice", "2027-01-07 09:00 use wok: oyl"],
    ["recipe dough: dough"],
    ["2027-01-07 08:00 use pot: stock"],
    ["no equipment used"],
  ]

  kitchen: List<Text> = [
    "allergens: milk",
    "equipment: pot",
    "product rice: contains nothing",
    "recipe stock: rice",
    "2027-01-07 09:00 make stock",
    "2027-01-07 09:00 use pot: rice",
  ]

  for index, round in rounds {
    lines = kitchen + rounds[index..].reversed().flat_map(each => each)
    cited = mistakes(lines).map(mistake => copy mistake.cut(' ').0)
    expect cited == List.filled_by(round.size, at => "k:{lines.size - round.size + at + 1}:")
  }
}

test "a use of an unknown food on unknown equipment is refused for the food" {
  expect mistakes(["2027-01-07 09:00 use wok: oyl"])
    == [`k:1: "oyl" isn't a product, a recipe or an ingredient`]
}

test "a misspelled allergen is refused" {
  expect mistakes(["allergens: milk", "product a: contains mlik", "product b: contains nuts"]) == [
    `k:2: "mlik" isn't in an ` + "`allergens` line",
    `k:3: "nuts" isn't in an ` + "`allergens` line",
  ]
  expect mistakes(["allergens: milk", "menu a: free of mlik"]).size == 1
}

test "a food has only one record" {
  expect mistakes(["product stock: contains nothing", "recipe Stock: bones"])
    == [`k:2: "Stock" already has a record, at k:1`]
}

test "a recipe can't be made from itself" {
  advice = "record an earlier batch under a name of its own"
  expect mistakes(["recipe a: a"]) == ["k:1: a uses a: {advice}"]
  expect mistakes(["recipe a: b", "recipe b: salt, a"]) == ["k:1: a uses b uses a: {advice}"]
}

test "a substitute's own substitute is considered, even around a circle" {
  expect sources_without_log([
    "allergens: soy",
    "substitute for margarine: shortening, butter",
    "substitute for butter: margarine",
    "product butter: contains nothing",
    "product margarine: contains nothing",
    "product shortening: contains soy",
    "recipe roux: butter",
    "menu roux: free of soy",
  ]) == ["shortening"]
}

test "one recipe's substitute isn't permitted in another" {
  expect sources_without_log([
    "allergens: soy",
    "product butter: contains nothing",
    "product margarine: contains soy",
    "recipe cake: butter or margarine",
    "recipe roux: butter",
    "menu roux: free of soy",
  ]).is_empty()
}

test "a substitute for a misspelled food is refused" {
  expect mistakes(["recipe roux: butter", "substitute for buter: lard"])
    == [`k:2: "buter" isn't a product, a recipe or an ingredient`]
}

test "substitutes can't vouch for a misspelled food" {
  fries: List<Text> = ["recipe fries: potato, oil"]
  not_a_food = "isn't a product, a recipe or an ingredient"
  expect mistakes(fries + ["substitute for oyl: oyl, butter"]) == ["k:2: \"oyl\" {not_a_food}"]
  expect mistakes(fries + ["substitute for oyl: ghee", "substitute for ghee: oyl, butter"])
    == ["k:2: \"oyl\" {not_a_food}", "k:3: \"ghee\" {not_a_food}"]
  expect mistakes(
    fries + ["equipment: pan", "2027-01-07 10:00 use pan: oyl", "substitute for oyl: oyl"]
  ) == ["k:3: \"oyl\" {not_a_food}", "k:4: \"oyl\" {not_a_food}"]
}

test "a food that's in use in any way may have a substitute, and be in the log" {
  line = each(
    "product ghee: no declaration",
    "recipe ghee: butter",
    "recipe dal: ghee",
    "recipe dal: oil or ghee",
    "menu ghee: free of milk",
    "substitute for suet: ghee",
  )

  expect mistakes([
    "allergens: milk",
    "equipment: pan",
    "2027-01-07 10:00 use pan: ghee, lard",
    "substitute for ghee: ghee, lard",
    line,
    "substitute for tallow: suet",
    "recipe pie: tallow",
  ]).is_empty()
}

test "groups and diets are checked for misspellings too" {
  line =
    each("group glutn: wheat", "group gluten: weat", "diet vegan: free of weat", "menu b: vgan")
  expect mistakes([
    "allergens: gluten, wheat",
    "diets: vegan",
    "diet vegan: free of wheat",
    line,
  ]).size == 1
}

test "a diet rules out the members of its groups, at any depth" {
  expect sources_without_log([
    "allergens: animal, seafood, shrimp, soy",
    "group animal: seafood",
    "group seafood: shrimp",
    "diets: vegan",
    "diet vegan: free of animal",
    "product paste: contains shrimp",
    "product tofu: contains soy",
    "recipe curry: tofu, paste",
    "menu curry: Vegan",
  ]) == ["paste"]
}

// It claims that its fries are free of shellfish.
const fry_kitchen: List<Text> = [
  "allergens: shellfish",
  "product shrimp: contains shellfish",
  "product potato: contains nothing",
  "product oil: contains nothing",
  "recipe tempura: shrimp, oil",
  "recipe fries: potato, oil",
  "recipe rosti: potato",
  "equipment: fryer, grill",
  "2027-01-07 06:00 clean fryer",
  "2027-01-07 06:00 clean grill",
  "menu fries: free of shellfish",
]

fn has_contact(entries: List<Text>) -> Bool {
  found = sources(with_log(fry_kitchen, entries))
  expect found.is_empty() or found == ["shrimp"]
  not found.is_empty()
}

test "contact lasts until that equipment is cleaned" {
  expect has_contact(["10:00 use fryer: tempura", "23:00 use fryer: fries"])
  expect has_contact(["10:00 use fryer: tempura", "10:01 clean grill", "10:02 use fryer: fries"])
  expect has_contact(["10:00 use fryer: tempura", "10:01 use fryer: fries", "10:02 clean fryer"])
  expect not has_contact([
    "10:00 use fryer: tempura",
    "10:01 clean fryer",
    "10:02 use fryer: fries",
  ])
}

test "contact follows the times, whatever the order of the lines" {
  expect has_contact(["11:00 use fryer: fries", "10:00 use fryer: tempura"])
  expect has_contact(["10:00 use fryer: fries", "10:00 use fryer: tempura"])
  expect not has_contact(["11:00 use fryer: tempura", "10:00 use fryer: fries"])
}

test "a food carries contact to other equipment, but only afterward" {
  moves: List<Text> = [
    "10:00 use grill: shrimp",
    "11:00 use grill: rosti",
    "13:00 use fryer: fries",
  ]
  expect has_contact(moves + ["12:00 use fryer: rosti"])
  expect not has_contact(moves + ["10:30 use fryer: rosti"])
}

test "contact doesn't pass from a dish down to its ingredients" {
  expect not has_contact(["10:00 use grill: shrimp, rosti"])
  expect has_contact(["10:00 use grill: shrimp, potato"])
}

test "a long use picks up and leaves traces in each of its minutes, and in no other" {
  for clock in ["09:59", "10:00", "11:00", "12:00", "12:01"] {
    expect has_contact(["10:00 to 12:00 use fryer: fries", "{clock} use fryer: tempura"])
      == (clock != "12:01")
    expect has_contact(["10:00 to 12:00 use fryer: tempura", "{clock} use fryer: fries"])
      == (clock != "09:59")
  }
}

test "a food passes on during a long use only what it has picked up by then" {
  moves: List<Text> = ["10:00 to 12:00 use grill: rosti", "10:00 to 12:00 use fryer: rosti"]
  log = moves + ["11:00 use grill: shrimp"]
  expect has_contact(log + ["11:00 use fryer: fries"])
  expect not has_contact(log + ["10:59 use fryer: fries"])
}

test "no cleaning during a long use keeps its food from another" {
  cleanings: List<Text> = ["10:30 clean fryer", "11:30 clean fryer"]
  expect has_contact(cleanings + ["10:00 to 12:00 use fryer: fries", "11:00 use fryer: tempura"])
  expect has_contact(cleanings + ["10:00 to 12:00 use fryer: tempura", "11:00 use fryer: fries"])

  around = cleanings + ["09:00 use fryer: tempura", "13:00 use fryer: fries"]
  expect has_contact(around + ["10:30 to 11:30 use fryer: rosti"])
  expect not has_contact(
    around + [each("10:31 to 11:30 use fryer: rosti", "10:30 to 11:29 use fryer: rosti")]
  )
}

test "oil that's logged only as it goes in isn't taken to stay through a cleaning" {
  frying: List<Text> = ["09:00 use fryer: tempura", "10:00 clean fryer", "11:00 use fryer: fries"]
  expect not has_contact(frying + ["08:30 use fryer: oil", "10:30 use fryer: oil"])
  expect has_contact(frying + ["08:30 to 11:30 use fryer: oil"])
}

test "a misspelled food or piece of equipment in the log is refused" {
  log: List<Text> = ["10:00 use frier: fries", "10:00 use fryer: frys", "11:00 clean gril"]
  expect mistakes(with_log(fry_kitchen, log)).size == 3
}

// It has stock and soup. The first entry of its log will be on line 11.
const stock_kitchen: List<Text> = [
  "allergens: milk",
  "product butter: contains milk",
  "product carrot: contains nothing",
  "product rice: contains nothing",
  "recipe stock: carrot",
  "recipe soup: stock",
  "equipment: pot, pan",
  "2027-01-07 05:00 clean pot",
  "2027-01-07 05:00 clean pan",
  "2027-01-07 06:00 use pan: carrot",
]

fn batch_mistakes(entries: List<Text>, others: List<Text> = []) -> List<Text> {
  mistakes(with_log(stock_kitchen, entries) + others)
}

test "a batch needs a recipe line, even if it has a list" {
  food = each("stok", "butter", "salt")
  expect batch_mistakes(["09:00 make {food}{each("", ": carrot")}"], ["recipe brine: salt"])
    == ["k:11: \"{food}\" has no `recipe` line"]
}

test "a discard needs a make line, but nothing on hand" {
  food = each("stok", "soup", "butter")
  expect batch_mistakes(["09:00 make stock", "10:00 discard stock, {food}"])
    == ["k:12: \"{food}\" has no `make` line"]
  expect batch_mistakes(["08:00 discard stock", "08:30 discard Stock", "09:00 make stock"])
    .is_empty()
}

test "a name in a batch's list may have a substitute, and be in the log" {
  expect batch_mistakes(
    ["09:00 make stock: leek or onion", "10:00 use pot: leek, onion"],
    ["substitute for onion: shallot"],
  ).is_empty()
}

test "a batch is on hand from its minute through the minute of the next discard" {
  log: List<Text> = ["09:00 make stock", "12:00 discard stock", "15:00 make stock"]
  action = each("use pot: rice, stock", "make soup", "make soup: rice, stock or carrot")
  for clock in ["09:00", "12:00", "15:00", "23:59"] {
    expect batch_mistakes(log + ["{clock} {action}"]).is_empty()
  }

  for clock in ["08:59", "12:01", "14:59"] {
    expect batch_mistakes(log + ["{clock} {action}"])
      == [`k:14: no batch of "stock" is on hand in that minute`]
  }
}

test "a long use needs its foods on hand at both times" {
  log: List<Text> = ["09:00 make stock", "12:00 discard stock", "15:00 make stock"]
  for times in ["09:00 to 12:00", "12:00 to 15:00", "15:00 to 2027-01-09 06:00"] {
    expect batch_mistakes(log + ["{times} use pot: rice, stock"]).is_empty()
  }

  expect batch_mistakes(log + ["{each("08:59 to 12:00", "12:01 to 15:00")} use pot: rice, stock"])
    == [`k:14: no batch of "stock" is on hand when the use starts`]
  expect batch_mistakes(log + ["09:00 to {each("12:01", "14:59")} use pot: rice, stock"])
    == [`k:14: no batch of "stock" is on hand when the use ends`]
}

test "a dish needs a batch that's left after the whole log, even if it has a substitute" {
  others: List<Text> = ["menu stock: free of milk", "substitute for stock: carrot"]
  expect batch_mistakes(["09:00 make stock", "23:59 discard stock"], others)
    == [`k:13: no batch of "stock" is left after the whole log`]
  expect batch_mistakes(["09:00 make stock", "09:00 discard stock"], others).is_empty()
}

test "a food needn't be on hand after `or`, or for a recipe that isn't followed" {
  log: List<Text> = ["09:00 make stock", "12:00 discard stock"]
  expect batch_mistakes(log + [each("13:00 make soup: rice or stock", "13:00 use pot: soup")])
    .is_empty()
}

test "no food can be made from itself, over all lists and recipes together" {
  advice = "record an earlier batch under a name of its own"
  expect batch_mistakes(["09:00 make stock", "10:00 make stock: carrot or stock"])
    == ["k:12: stock uses stock: {advice}"]
  expect batch_mistakes(["09:00 make stock: soup", "09:00 make soup"])
    == ["k:11: stock uses soup uses stock: {advice}"]
  expect batch_mistakes(["09:00 make soup: rice", "10:00 make stock: soup"])
    == ["k:12: stock uses soup uses stock: {advice}"]
}

test "an addition's list is checked as a batch's is" {
  expect batch_mistakes(["09:00 make stock", "10:00 add to stock: rice or soup"])
    == ["k:12: stock uses soup uses stock: record an earlier batch under a name of its own"]
  expect batch_mistakes(["09:00 make soup: rice", "10:00 add to soup: stock", "10:01 make stock"])
    == [`k:12: no batch of "stock" is on hand in that minute`]
  expect batch_mistakes(
    ["09:00 make stock", "09:00 add to stock: leek or onion", "10:00 use pot: leek, onion"],
    ["substitute for onion: shallot"],
  ).is_empty()
}

// Names the sources that stand against the claim that the dish is free of milk.
fn milk_in(dish: Str, entries: List<Text>, others: List<Text> = []) -> List<Text> {
  sources(with_log(stock_kitchen, entries) + others + ["menu {dish}: free of milk"])
}

test "a discarded batch counts against a later one only by way of equipment or another food" {
  log: List<Text> = ["09:00 make stock: butter", "12:00 discard stock", "13:00 make stock"]
  expect milk_in("stock", log).is_empty()
  expect milk_in("stock", log + ["12:00 use pot: stock", "13:00 use pan: stock"]).is_empty()
  expect milk_in("stock", log + ["12:00 use pot: stock", "13:00 use pot: stock"]) == ["butter"]
  expect milk_in("stock", log, ["substitute for stock: soup"]) == ["butter"]
}

test "as its own substitute, a food means its recipe and no discarded batch" {
  own: List<Text> = [
    "recipe roux: butter",
    "substitute for roux: roux",
    "substitute for stock: stock",
  ]
  expect milk_in(
    "stock",
    ["09:00 make stock: butter", "12:00 discard stock", "13:00 make stock"],
    own,
  ).is_empty()
  expect milk_in("roux", ["09:00 make roux: rice"], own) == ["butter"]
}

test "a kitchen-wide substitute is considered wherever a food with batches is named" {
  substitute: List<Text> = ["substitute for stock: butter"]
  log: List<Text> = ["07:00 make stock", "08:00 discard stock", "09:00 make stock"]
  expect milk_in("stock", log, substitute) == ["butter"]
  expect milk_in("soup", log, substitute) == ["butter"]
  expect milk_in("soup", log + ["09:00 make soup"], substitute) == ["butter"]
  expect milk_in("soup", log + ["08:30 make soup: rice or stock"], substitute) == ["butter"]
  expect milk_in("rice", log + ["07:30 use pot: stock, rice"], substitute) == ["butter"]
}

test "a recipe with no make takes in no batch that's made later" {
  expect milk_in("rice", ["09:00 make stock: butter", "08:59 use pot: soup, rice"]).is_empty()
  expect milk_in("rice", ["09:00 make stock: butter", "09:00 use pot: soup, rice"]) == ["butter"]
}

test "every batch that's on hand during a long use leaves traces, once it's made" {
  makes: List<Text> = ["09:00 make stock", "11:00 make stock", "13:00 make stock"]
  log = makes + ["10:00 discard stock", "12:00 discard stock", "09:00 to 13:00 use pot: stock"]
  made = each("09:00", "11:00", "13:00")
  for clock in ["08:59", "10:59", "12:59", "13:00"] {
    found = milk_in("rice", log + ["{made} make stock: butter", "{clock} use pot: rice"])
    expect found.is_empty() == (clock < made)
  }

  expect milk_in("rice", log + ["13:01 make stock: butter", "14:00 use pot: rice"]).is_empty()
}

test "every batch that's on hand during a long use picks up traces" {
  makes: List<Text> = ["09:00 make stock", "11:00 make stock", "13:00 make stock"]
  log = makes + ["10:00 discard stock", "12:00 discard stock", "09:00 to 13:00 use pot: stock"]
  expect milk_in("soup", log + ["11:30 use pot: butter", "11:30 make soup"]) == ["butter"]
  expect milk_in("soup", log + ["11:31 use pot: butter", "11:30 make soup"]).is_empty()
  expect milk_in("stock", log + ["13:00 use pot: butter"]) == ["butter"]
  expect milk_in(
    "stock",
    log + ["13:00 use pot: butter", "14:00 discard stock", "15:00 make stock"],
  ).is_empty()
}

test "while none is on hand, a long use brings in no recipe, and no cleaning counts" {
  log: List<Text> = ["09:00 to 13:00 use pot: roux", "10:00 discard roux", "13:00 make roux: rice"]
  recipe: List<Text> = ["recipe roux: butter"]
  expect milk_in("roux", log + ["09:00 make roux: rice"], recipe).is_empty()
  expect milk_in("roux", log + ["09:00 make roux", "11:00 clean pot"], recipe) == ["butter"]
}
