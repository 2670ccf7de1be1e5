// Joins the records by their names, into a kitchen and the claims that its menu makes.
import graph
import ./allergens { Mention }
import ./citations { Citation }
import ./equipment { Cleaning, Log, Use }
import ./findings { Contents, Kitchen, Place }
import ./foods
import ./glossary { Glossary }
import ./network { Link, Network, Passage }
import ./records { Claim, Declared, Ingredient, Mistake, Mistakes, Name, Record, check_each }

pub data MenuClaim {
  dish: Text,
  wording: Text,
  plate: Size,
  ruled_out: Set<Text>,
  citation: Citation,
}

// `notes` point out gaps in the records, which the verdicts alone wouldn't show.
pub data Audit { kitchen: Kitchen, claims: List<MenuClaim>, notes: List<Text> }

// The records may be in any order.
pub fn Audit.new(records: [Record]) -> Audit {
  var builder = Builder { glossary: Glossary(records), in_use: foods.in_use(records) }

  // Each pass looks up names that the passes before it have added.
  check_each(records, record => builder.define(record))
  check_each(records, record => builder.connect(record))
  check_each(records, record => builder.connect_known(record))
  if builder.circular_recipe() is some(mistake) { fail Mistakes { all: [mistake] } }

  for _, log in builder.logs { log.add_contact(edit builder.places, edit builder.links) }

  network = Network(builder.places.size, builder.links)
  Audit {
    kitchen: Kitchen { places: builder.places, network },
    claims: builder.claims,
    notes: glossary.notes(records) + equipment.notes(builder.logs.values()),
  }
}

type Builder {
  glossary: Glossary,
  in_use: Set<Text>,
  places: List<Place> = [],
  foods: Map<Text, Size> = Map(),  // from a name's key to its place
  links: List<Link> = [],
  claims: List<MenuClaim> = [],
  logs: Map<Text, Log> = Map(),  // by the key of the equipment's name
}

fn Builder.define(edit self, record: Record) {
  citation = record.citation
  match record.statement {
    :product(name, declaration) => @define_food(name, @contents_of(declaration, citation), citation)
    :recipe(name, _) => @define_food(name, :recipe, citation)
    :equipment(names) => for name in names { @logs[name.key] = Log { name: name.text, citation } }
    else => {}
  }
}

fn Builder.contents_of(self, declaration: List<Declared>?, citation: Citation) -> Contents {
  entries = declaration else return :undeclared
  :declared(entries.map(entry => Mention {
    presence: entry.presence,
    allergen: @glossary.allergen(entry.allergen, citation),
  }))
}

fn Builder.define_food(edit self, name: Name, contents: Contents, citation: Citation) {
  if @foods.get(name.key) is some(place) {
    message = "\"{name.text}\" already has a record, at {@places[place].citation}"
    fail Mistake { citation, message }
  }

  _ = @add_food(name, contents, citation)
}

fn Builder.add_food(edit self, name: Name, contents: Contents, citation: Citation) -> Size {
  place = @places.size
  @places.push(Place { name: name.text, contents, citation })
  @foods[name.key] = place
  place
}

// Returns the food's place. One that has no record is added, with unknown contents.
fn Builder.food(edit self, name: Name, citation: Citation) -> Size {
  @foods.get(name.key) else @add_food(name, :unrecorded, citation)
}

// This is for a name that has to be in use already. If it were misspelled and taken for a new food,
// the real food would miss what the record says about it.
fn Builder.known_food(self, name: Name, citation: Citation) -> Size {
  if @in_use.has(name.key) and @foods.get(name.key) is some(place) { return place }
  fail Mistake { citation, message: "\"{name.text}\" isn't a product, a recipe or an ingredient" }
}

fn Builder.connect(edit self, record: Record) {
  citation = record.citation
  match record.statement {
    :recipe(name, ingredients) => {
      recipe = @food(name, citation)
      for ingredient in ingredients { @add_ingredient(recipe, ingredient, citation) }
    }
    :substitute(_, substitutes) => for name in substitutes { _ = @food(name, citation) }
    :menu(dish, claims) => for menu_claim in claims { @add_claim(dish, menu_claim, citation) }
    else => {}
  }
}

fn Builder.add_ingredient(edit self, recipe: Size, ingredient: Ingredient, citation: Citation) {
  original = @food(ingredient.name, citation)
  @link_food(ingredient.name, recipe, :ingredient, citation)
  for name in ingredient.alternatives { @link_food(name, recipe, :alternative(original), citation) }
}

fn Builder.connect_known(edit self, record: Record) {
  citation = record.citation
  match record.statement {
    :substitute(name, substitutes) => {
      original = @known_food(name, citation)
      for substitute in substitutes { @link_food(substitute, original, :substitute, citation) }
    }
    :use(at, name, food_names) => {
      used = food_names.map(food => @known_food(food, citation))
      @log_of(name, citation).uses.push(Use { at, foods: used, citation })
    }
    :clean(at, name) => @log_of(name, citation).cleanings.push(Cleaning { at, citation })
    else => {}
  }
}

fn Builder.log_of(self, name: Name, citation: Citation) -> edit Log fails Mistake {
  @logs.get(name.key)
    else fail Mistake { citation, message: "\"{name.text}\" isn't in an `equipment` line" }
}

fn Builder.link_food(edit self, name: Name, to: Size, passage: Passage, citation: Citation) {
  from = @food(name, citation)
  @links.push(Link { from, to, passage, citation })
}

fn Builder.add_claim(edit self, dish: Name, menu_claim: Claim, citation: Citation) {
  ruled_out = @glossary.ruled_out_by(menu_claim, citation)
  plate = @food(dish, citation)
  wording = match menu_claim {
    :free_of(allergen) => "free of {allergen.text}"
    :diet(name) => name.text
  }

  @claims.push(MenuClaim { dish: dish.text, wording, plate, ruled_out, citation })
}

// A recipe that's made from itself hides what its first batch was made from.
fn Builder.circular_recipe(self) -> Mistake? {
  edges = @links
    .filter(link => link.passage is :ingredient | :alternative(_))
    .map(link => (link.to, link.from))
  :cycle(cycle) = graph.dependency_order(@foods.values(), edges) else return none
  first = @places[cycle[0]]
  names = cycle.map(place => @places[place].name).join(" uses ")
  message = "{names} uses {first.name}: record an earlier batch under a name of its own"
  Mistake { citation: first.citation, message }
}
