// Joins the records by their names, into a kitchen and the claims that its menu makes.
import graph
import ./citations { Citation }
import ./equipment { Cleaning, Log, Use }
import ./findings { Kitchen }
import ./foods
import ./glossary { Glossary }
import ./network { Link, Network, Passage }
import ./places { Places }
import ./records { Claim, Ingredient, Mistake, Mistakes, Name, Record, check_each }

pub data MenuClaim {
  dish: Text,
  wording: Text,
  plate: Size,
  ruled_out: Set<Text>,
  citation: Citation,
}

// `notes` point out gaps in the records, which the verdicts alone wouldn't show.
pub data Audit { kitchen: Kitchen, claims: List<MenuClaim>, notes: List<Text> }

// The records may be in any order.
pub fn Audit.new(records: [Record]) -> Audit {
  terms = Glossary(records)
  places = Places(records, terms)
  var builder = Builder { glossary: terms, in_use: foods.in_use(records), places }
  for record in records {
    :equipment(names) = record.statement else continue
    for name in names {
      builder.logs[name.key] = Log { name: name.text, citation: record.citation }
    }
  }

  check_each(records, record => builder.connect(record))
  check_each(records, record => builder.connect_known(record))
  if builder.circular_recipe() is some(mistake) { fail Mistakes { all: [mistake] } }

  var all_places = builder.places.all
  for _, log in builder.logs { log.add_contact(edit all_places, edit builder.links) }

  network = Network(all_places.size, builder.links)
  Audit {
    kitchen: Kitchen { places: all_places, network },
    claims: builder.claims,
    notes: glossary.notes(records) + equipment.notes(builder.logs.values()),
  }
}

type Builder {
  glossary: Glossary,
  in_use: Set<Text>,
  places: Places,
  links: List<Link> = [],
  claims: List<MenuClaim> = [],
  logs: Map<Text, Log> = Map(),  // by the key of the equipment's name
}

// This is for a name that has to be in use already. If it were misspelled and taken for a new food,
// the real food would miss what the record says about it.
fn Builder.known_food(self, name: Name, citation: Citation) -> Size {
  if @in_use.has(name.key) { return @places.of(name) }
  fail Mistake { citation, message: "\"{name.text}\" isn't a product, a recipe or an ingredient" }
}

fn Builder.connect(edit self, record: Record) {
  citation = record.citation
  match record.statement {
    :recipe(name, ingredients) => {
      recipe = @places.of(name)
      for ingredient in ingredients { @add_ingredient(recipe, ingredient, citation) }
    }
    :menu(dish, claims) => for menu_claim in claims { @add_claim(dish, menu_claim, citation) }
    else => {}
  }
}

fn Builder.add_ingredient(edit self, recipe: Size, ingredient: Ingredient, citation: Citation) {
  original = @places.of(ingredient.name)
  @link_food(ingredient.name, recipe, :ingredient, citation)
  for name in ingredient.alternatives { @link_food(name, recipe, :alternative(original), citation) }
}

fn Builder.connect_known(edit self, record: Record) {
  citation = record.citation
  match record.statement {
    :substitute(name, substitutes) => {
      original = @known_food(name, citation)
      for substitute in substitutes { @link_food(substitute, original, :substitute, citation) }
    }
    :use(at, name, food_names) => {
      used = food_names.map(food => @known_food(food, citation))
      @log_of(name, citation).uses.push(Use { at, foods: used, citation })
    }
    :clean(at, name) => @log_of(name, citation).cleanings.push(Cleaning { at, citation })
    else => {}
  }
}

fn Builder.log_of(self, name: Name, citation: Citation) -> edit Log fails Mistake {
  @logs.get(name.key)
    else fail Mistake { citation, message: "\"{name.text}\" isn't in an `equipment` line" }
}

fn Builder.link_food(edit self, name: Name, to: Size, passage: Passage, citation: Citation) {
  from = @places.of(name)
  @links.push(Link { from, to, passage, citation })
}

fn Builder.add_claim(edit self, dish: Name, menu_claim: Claim, citation: Citation) {
  ruled_out = @glossary.ruled_out_by(menu_claim, citation)
  plate = @places.of(dish)
  wording = match menu_claim {
    :free_of(allergen) => "free of {allergen.text}"
    :diet(name) => name.text
  }

  @claims.push(MenuClaim { dish: dish.text, wording, plate, ruled_out, citation })
}

// A recipe that's made from itself hides what its first batch was made from.
fn Builder.circular_recipe(self) -> Mistake? {
  edges = @links
    .filter(link => link.passage is :ingredient | :alternative(_))
    .map(link => (link.to, link.from))
  :cycle(cycle) = graph.dependency_order(@places.by_key.values(), edges) else return none
  first = @places.all[cycle[0]]
  names = cycle.map(place => @places.all[place].name).join(" uses ")
  message = "{names} uses {first.name}: record an earlier batch under a name of its own"
  Mistake { citation: first.citation, message }
}
