// A random kitchen as the tests know it: its records, and what's on hand in each minute. It shares
// none of the program's code.

pub const menu_claims: List<Text> = ["free of milk", "free of nuts", "free of almond", "plain"]
pub const stations: List<Text> = ["fryer", "grill"]
pub const minute_count = 8

// The first foods are products, then one has no record, and the rest are recipes.
pub const product_count = 4
pub const food_count = 9

pub data Label { kind: Text, allergen: Text }

// Only a long use has an `end`.
pub data Use { minute: Int, station: Text, foods: List<Int>, end: Int? = none }
pub data Cleaning { minute: Int, station: Text }

// `words` are what the report should print for it, and `line` is the record that it should cite.
pub data Flow { from: Int, to: Int, is_substitute: Bool, words: Text, line: Text = "" }

// `flows` lead from the batch's ingredients, and have the words of a recipe's. An addition is kept
// as one more batch.
pub data Batch { minute: Int, food: Int, flows: List<Flow>, line: Text, is_addition: Bool = false }
pub data Discard { minute: Int, food: Int }

pub data World {
  lines: List<Text> = [],
  labels: List<Label?> = [],  // Every product that's declared has one allergen.
  flows: List<Flow> = [],     // of the recipes
  swaps: List<Flow> = [],     // of the kitchen-wide substitutes
  uses: List<Use> = [],
  cleanings: List<Cleaning> = [],
  batches: List<Batch> = [],
  discards: List<Discard> = [],
}

pub fn clock(minute: Int) -> Text { "2027-01-07 10:0{minute}" }

pub fn food_names(foods: [Int]) -> Text { foods.map(food => "f{food}").join(", ") }

pub fn Discard.line(self) -> Text { "{clock(@minute)} discard f{@food}" }

pub fn Cleaning.line(self) -> Text { "{clock(@minute)} clean {@station}" }

pub fn Use.last(self) -> Int { @end else @minute }

pub fn Use.is_during(self, minute: Int) -> Bool { @minute <= minute <= @last() }

// As a step gives it.
pub fn Use.time(self) -> Text {
  end = @end else return "at {clock(@minute)}"
  "between {clock(@minute)} and 10:0{end}"
}

pub fn Use.line(self) -> Text {
  until = if @end is some(end) { " to 10:0{end}" } else { "" }
  "{clock(@minute)}{until} use {@station}: {food_names(@foods)}"
}

pub fn World.is_cleaned_at(self, station: Str, minute: Int) -> Bool {
  @cleanings.has(Cleaning { minute, station })
}

fn Batch.is_make_of(self, food: Int) -> Bool { @food == food and not @is_addition }

pub fn World.is_batched(self, food: Int) -> Bool { @batches.any(batch => batch.is_make_of(food)) }

// Returns whether the food is all gone at the end of some minute from `from` up to `to`.
pub fn World.is_discarded(self, food: Int, from: Int, to: Int) -> Bool {
  @discards.any(discard => {
    discard.food == food
      and from <= discard.minute < to
      and not @batches.any(batch => batch.is_make_of(food) and batch.minute == discard.minute)
  })
}

// Returns the indexes of the food's batches that are on hand. The plates are served at
// `minute_count`.
pub fn World.on_hand(self, food: Int, minute: Int) -> List<Int> {
  var found = List<Int>()
  for index, batch in @batches {
    if batch.food == food
        and batch.minute <= minute
        and not @is_discarded(food, batch.minute, minute) {
      found.push(index)
    }
  }

  found
}

pub fn World.lacks(self, food: Int, minute: Int) -> Bool {
  @is_batched(food) and @on_hand(food, minute).all(index => @batches[index].is_addition)
}

// Returns the uses, makes and additions that need a food when there's none on hand.
pub fn World.unstocked_log_lines(self) -> List<Text> {
  uses =
    @uses.filter(use => use.foods.any(food => @lacks(food, use.minute) or @lacks(food, use.last())))
  makes = @batches.filter(batch => {
    batch.flows.any(flow => not flow.is_substitute and @lacks(flow.from, batch.minute))
      or (batch.is_addition and @lacks(batch.food, batch.minute))
  })

  uses.map(use => use.line()) + makes.map(batch => batch.line)
}

pub fn World.unstocked_menu_lines(self) -> List<Text> {
  var lines = List<Text>()
  for food in 0..food_count {
    if @lacks(food, minute_count) {
      lines.append(menu_claims.map(wording => "menu f{food}: {wording}"))
    }
  }

  lines
}
