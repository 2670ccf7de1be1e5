// Joins the records by their names, into a kitchen and the claims that its menu makes.
import ./citations { Citation }
import ./equipment { Cleaning, Log, Use }
import ./findings { Kitchen }
import ./foods
import ./glossary { Glossary }
import ./menu { MenuClaim }
import ./network { Network }
import ./places { Places }
import ./recipes
import ./records { Mistake, Mistakes, Name, Record, check_each }

// `notes` point out gaps in the records, which the verdicts alone wouldn't show.
pub data Audit { kitchen: Kitchen, claims: List<MenuClaim>, notes: List<Text> }

// The records may be in any order.
pub fn Audit.new(records: [Record]) -> Audit {
  terms = Glossary(records)
  places = Places(records, terms)
  claims = menu.menu_claims(records, places, terms)
  var builder = Builder { in_use: foods.in_use(records), places }
  for record in records {
    :equipment(names) = record.statement else continue
    for name in names {
      builder.logs[name.key] = Log { name: name.text, citation: record.citation }
    }
  }

  check_each(records, record => builder.connect_known(record))
  var links = recipes.food_links(records, builder.places)
  if recipes.circular_recipe(links, builder.places) is some(mistake) {
    fail Mistakes { all: [mistake] }
  }

  var all_places = builder.places.all
  for _, log in builder.logs { log.add_contact(edit all_places, edit links) }

  network = Network(all_places.size, links)
  Audit {
    kitchen: Kitchen { places: all_places, network },
    claims,
    notes: glossary.notes(records) + equipment.notes(builder.logs.values()),
  }
}

type Builder {
  in_use: Set<Text>,
  places: Places,
  logs: Map<Text, Log> = Map(),  // by the key of the equipment's name
}

// This is for a name that has to be in use already. If it were misspelled and taken for a new food,
// the real food would miss what the record says about it.
fn Builder.known_food(self, name: Name, citation: Citation) -> Size {
  if @in_use.has(name.key) { return @places.of(name) }
  fail Mistake { citation, message: "\"{name.text}\" isn't a product, a recipe or an ingredient" }
}

fn Builder.connect_known(edit self, record: Record) {
  citation = record.citation
  match record.statement {
    :substitute(name, _) => _ = @known_food(name, citation)
    :use(at, name, food_names) => {
      used = food_names.map(food => @known_food(food, citation))
      @log_of(name, citation).uses.push(Use { at, foods: used, citation })
    }
    :clean(at, name) => @log_of(name, citation).cleanings.push(Cleaning { at, citation })
    else => {}
  }
}

fn Builder.log_of(self, name: Name, citation: Citation) -> edit Log fails Mistake {
  @logs.get(name.key)
    else fail Mistake { citation, message: "\"{name.text}\" isn't in an `equipment` line" }
}
