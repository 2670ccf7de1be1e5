// Reads the instructor's files, which have one record on each line. Only the form of a line is
// checked here, and not what its names refer to.
import unicode
import ./allergens { Presence }
import ./citations { Citation }
import ./minutes { Minute, Period, parse_minute }

// `text` is the name as it was written. Two names are the same if their keys are.
pub data Name { text: Text, key: Text }

pub data Declared { presence: Presence, allergen: Name }

// `alternatives` are the substitutes that one recipe permits.
pub data Ingredient { name: Name, alternatives: List<Name> }

// A `make` starts a batch, and an addition goes into the batches that are on hand.
pub type IntakeKind = make | addition

// A line that puts ingredients in a batch of `food`. With no list, it follows the food's recipe.
pub data Intake { kind: IntakeKind, at: Minute, food: Name, list: List<Ingredient>? }
  where kind == :make or list is not none

pub type Claim = free_of(Name) | diet(Name)

pub type Statement =
  | allergens(List<Name>)
  | group(name: Name, members: List<Name>)
  | diets(List<Name>)
  | diet(name: Name, ruled_out: List<Name>)
  | product(name: Name, declaration: List<Declared>?)
  | recipe(name: Name, ingredients: List<Ingredient>)
  | substitute(original: Name, substitutes: List<Name>)
  | equipment(List<Name>)
  | use(during: Period, equipment: Name, foods: List<Name>)
  | clean(at: Minute, equipment: Name)
  | intake(Intake)
  | discard(at: Minute, foods: List<Name>)
  | no_equipment_used
  | menu(dish: Name, claims: List<Claim>)

pub data Record { statement: Statement, citation: Citation }

// Something that the instructor has to correct before any claim can be checked.
pub data Mistake { citation: Citation, message: Text }

// The mistakes of one pass over the records. A pass goes on past a record that has one, so that
// they can all be reported together, and then ends with `fail_if_any`.
pub data Mistakes { all: List<Mistake> = [] }

pub fn Mistakes.is_empty(self) -> Bool { @all.is_empty() }

// Runs the step for one record, and keeps its mistake if it fails.
pub fn Mistakes.collect(edit self, step: fn() fails Mistake) {
  step() catch mistake { @all.push(mistake) }
}

pub fn Mistakes.fail_if_any(take self) {
  if not @is_empty() { fail self }
}

data BadLine { message: Text }

fn bad_line(message: Str) -> BadLine { BadLine { message } }

spec fn is_blank_or_comment(line: Str) -> Bool {
  if unicode.words(line).first() is some(word) { word.starts_with("#") } else { true }
}

spec fn is_cited(line: Int, records: [Record], mistakes: [Mistake]) -> Bool {
  (any record in records { record.citation.line == line })
    or any mistake in mistakes { mistake.citation.line == line }
}

// Adds each line of a file to `records` or to `mistakes`, unless it's blank or a comment.
pub fn parse(file_name: Text, text: Str, edit records: List<Record>, edit mistakes: List<Mistake>) {
  claim mistakes.size > (old mistakes).size or parse_line never failed
  claim (old records).is_prefix_of(records) and (old mistakes).is_prefix_of(mistakes)
  claim every index, line in text.lines() {
    is_blank_or_comment(line)
      or is_cited(index + 1, records[(old records).size..], mistakes[(old mistakes).size..])
  }

  file = Frozen.of(file_name)
  for index, line in text.lines() {
    citation = Citation { file, line: index + 1 }
    parsed = parse_line(line) catch e {
      mistakes.push(Mistake { citation, message: e.message })
      continue
    }

    if parsed is some(statement) { records.push(Record { statement, citation }) }
  }
}

fn parse_line(line: Str) -> Statement? {
  claim if succeeds { (result is none) == is_blank_or_comment(line) }

  // This covers comments too, since an editor may show what follows a lone CR as a line of its own.
  if line.chars.any(char => char != '\t' and char.is_unsafe_to_print()) {
    fail bad_line("the line has a control character in it")
  }

  text = unicode.words(line).list().join(" ")
  if text.is_empty() or text.starts_with("#") { return none }
  if text[0].is_digit() { parse_log_entry(text) } else { parse_statement(text) }
}

fn parse_log_entry(text: Str) -> Statement {
  (date, after_date) = text.cut(' ')
  (clock, after_clock) = (after_date else "").cut(' ')
  at = parse_minute(date, clock)
    else fail bad_line("expected a date and a 24-hour time, as in `2027-01-07 09:30`")
  action = after_clock else ""
  if after_words(action, "to") is some(after_to) { return parse_long_use(at, date, after_to) }

  if after_words(action, "clean") is some(equipment) {
    :clean(at, parse_name(equipment))
  } else if parse_use(Period.at(at), action) is some(use) {
    use
  } else if after_words(action, "make") is some(rest) {
    parse_intake(:make, at, rest)
  } else if after_words(action, "add to") is some(rest) {
    parse_intake(:addition, at, rest)
  } else if after_words(action, "discard") is some(foods) {
    :discard(at, parse_names(foods))
  } else {
    fail bad_line(
      "expected `use EQUIPMENT: FOOD, …`, `clean EQUIPMENT`, `make FOOD`, `add to FOOD: …` or `discard FOOD, …` after the time"
    )
  }
}

fn parse_intake(kind: IntakeKind, at: Minute, text: Str) -> Statement {
  (name, items) = text.cut(':')
  if kind == :addition and items is none { fail bad_line("expected `add to FOOD: INGREDIENT, …`") }

  food = parse_name(name)
  list = if items is some(written) { parse_ingredients(written) } else { none }
  :intake(Intake { kind, at, food, list })
}

// `text` is what follows the word `to`. An end with no date of its own is on the start's.
fn parse_long_use(start: Minute, start_date: Str, text: Str) -> Statement {
  (first, after_first) = text.cut(' ')
  (date, from_clock) = if first.has(':') {
    (start_date, text)
  } else {
    (first, after_first else "")
  }

  (clock, action) = from_clock.cut(' ')
  end = parse_minute(date, clock)
    else fail bad_line("expected an end after `to`, as in `12:10` or `2027-01-08 06:00`")
  if end <= start {
    fail bad_line(
      "the end has to be later than the start, and needs its date if that's another day"
    )
  }

  parse_use(Period { start, end }, action else "")
    else fail bad_line("expected `use EQUIPMENT: FOOD, …`, since only a use may have an end")
}

// Returns none if the action doesn't have the form of a use.
fn parse_use(during: Period, action: Str) -> Statement? {
  (equipment, foods) = (try after_words(action, "use")).cut(':')
  names = try foods
  :use(during, parse_name(equipment), parse_names(names))
}

fn parse_statement(text: Str) -> Statement {
  if after_words(text, "no equipment used") == "" { return :no_equipment_used }

  (head, some(body)) = text.cut(':') else fail bad_line("expected a colon, as in `recipe NAME: …`")
  if after_words(head, "allergens") == "" {
    :allergens(body.split(',').map(name => parse_allergen_name(name)))
  } else if after_words(head, "diets") == "" {
    :diets(body.split(',').map(name => parse_diet_name(name)))
  } else if after_words(head, "equipment") == "" {
    :equipment(parse_names(body))
  } else if after_words(head, "group") is some(name) {
    :group(parse_name(name), parse_names(body))
  } else if after_words(head, "diet") is some(name) {
    names = after_words(body, "free of") else fail bad_line("expected `diet NAME: free of …`")
    :diet(parse_diet_name(name), parse_names(names))
  } else if after_words(head, "product") is some(name) {
    :product(parse_name(name), parse_declaration(body))
  } else if after_words(head, "recipe") is some(name) {
    :recipe(parse_name(name), parse_ingredients(body))
  } else if after_words(head, "substitute for") is some(name) {
    :substitute(parse_name(name), parse_names(body))
  } else if after_words(head, "menu") is some(dish) {
    :menu(parse_name(dish), body.split(',').map(claim_text => parse_claim(claim_text)))
  } else {
    fail bad_line(
      "a record begins with allergens, group, diets, diet, product, recipe, substitute for, equipment, menu or a date"
    )
  }
}

// If `text` begins with these whole words, in any case, returns the rest of it.
fn after_words(text: Str, words: Str) -> Str? {
  trimmed = text.trim()
  if not trimmed.first_bytes(words.size).equals_no_case_ascii(words) { return none }
  rest = trimmed[words.size..]
  if rest.is_empty() { rest } else { rest.strip_prefix(" ") }
}

fn parse_name(written: Str) -> Name {
  text = written.trim()
  if text.is_empty() { fail bad_line("a name is missing") }
  if text.has(',') or text.has(':') or text.has(';') {
    fail bad_line("\"{text}\" can't be a name, since it has a comma, a colon or a semicolon")
  }

  // No recipe could refer to such a name.
  if text.words().any(word => is_or(word)) {
    fail bad_line("\"{text}\" can't be a name, since `or` is only for a recipe's substitutes")
  }

  Name { text, key: unicode.name_key(text) }
}

fn parse_names(text: Str) -> List<Name> { text.split(',').map(name => parse_name(name)) }

fn parse_allergen_name(text: Str) -> Name {
  if after_words(text, "nothing") == "" {
    fail bad_line("`nothing` can't be an allergen, since it's only for `contains nothing`")
  }

  parse_name(text)
}

fn parse_diet_name(text: Str) -> Name {
  // No claim could refer to such a diet.
  if after_words(text, "free of") is not none {
    fail bad_line("a diet's name can't begin with `free of`, which is for one allergen or group")
  }

  parse_name(text)
}

fn is_or(word: Str) -> Bool { word.equals_no_case_ascii("or") }

fn parse_ingredients(text: Str) -> List<Ingredient> {
  text.split(',').map(item => parse_ingredient(item))
}

fn parse_ingredient(text: Str) -> Ingredient {
  words = text.words().list()
  choices = words.split_where(word => is_or(word)).map(choice => parse_name(choice.join(" ")))
  Ingredient { name: choices[0], alternatives: choices[1..] }
}

// Returns none for a product that has no declaration.
fn parse_declaration(text: Str) -> List<Declared>? {
  if after_words(text, "no declaration") == "" { return none }

  var declaration = List<Declared>(), says_what_it_contains = false
  for clause in text.split(';') {
    (presence, names) = parse_clause(clause)
    if presence == :contains { says_what_it_contains = true }
    for allergen in names { declaration.push(Declared { presence, allergen }) }
  }

  // Half of a label mustn't pass for a whole one.
  if not says_what_it_contains {
    fail bad_line("a declaration has to say what the product contains, even `contains nothing`")
  }

  declaration
}

fn parse_clause(clause: Str) -> (Presence, List<Name>) {
  if after_words(clause, "contains nothing") == "" {
    (:contains, [])
  } else if after_words(clause, "contains") is some(names) {
    (:contains, parse_names(names))
  } else if after_words(clause, "may contain") is some(names) {
    (:may_contain, parse_names(names))
  } else if after_words(clause, "unknown") is some(names) {
    (:unknown, parse_names(names))
  } else {
    fail bad_line("expected `contains …`, `may contain …` or `unknown …`, or only `no declaration`")
  }
}

fn parse_claim(text: Str) -> Claim {
  allergen = after_words(text, "free of") else return :diet(parse_name(text))
  :free_of(parse_name(allergen))
}
