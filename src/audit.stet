// Joins the records by their names, into a kitchen and the claims that its menu makes.
import ./equipment
import ./findings { Kitchen }
import ./glossary { Glossary }
import ./logs { equipment_logs }
import ./menu { MenuClaim, menu_claims }
import ./network { Network }
import ./places { Places }
import ./recipes { circular_recipe, food_links }
import ./records { Mistake, Mistakes, Record }

// `notes` point out gaps in the records, which the verdicts alone wouldn't show.
pub data Audit { kitchen: Kitchen, claims: List<MenuClaim>, notes: List<Text> }

// The records may be in any order.
pub fn Audit.new(records: [Record]) -> Audit {
  // Each pass looks up names that the passes before it have added.
  terms = Glossary(records)
  foods = Places(records, terms)
  claims = menu_claims(records, foods, terms)
  by_equipment = equipment_logs(records, foods).values()
  var links = food_links(records, foods)
  if circular_recipe(links, foods) is some(mistake) { fail Mistakes { all: [mistake] } }

  var all_places = foods.all
  for log in by_equipment { log.add_contact(edit all_places, edit links) }

  network = Network(all_places.size, links)
  Audit {
    kitchen: Kitchen { places: all_places, network },
    claims,
    notes: glossary.notes(records) + equipment.notes(by_equipment),
  }
}
