// Joins the records by their names, into a kitchen and the claims that its menu makes.
import ./batches { Batches }
import ./diets
import ./equipment { Log }
import ./findings { Kitchen }
import ./glossary { Glossary, is_ruled_out_by }
import ./harm { Built, is_safe }
import ./logs { check_none_used, equipment_logs, has_use, says_none_used }
import ./menu { MenuClaim, menu_claims }
import ./network { Link, Network }
import ./places { Places }
import ./recipes { Cookbook, check_no_circle, food_links }
import ./records { Record }
import ./references { has_no_stray }
import ./routes { are_routed, route }
import ./supplies

part proofs/audit

// The verdicts need only the kitchen and the claims. The rest is kept for the notes.
pub data Audit {
  kitchen: Kitchen,
  claims: List<MenuClaim>,
  records: List<Record>,
  foods: Places,
  batches: Batches,
  cookbook: Cookbook,
  logs: List<Log>,
}

// Leaving out the menu's file, or the log's, mustn't look like a pass.
pub table Missing | message: Str {
  menu            | "there's no `menu` line, so there's nothing to check"
  log             | "there's no `use` line, so give the log, or write `no equipment used`"
}

// The records may be in any order.
pub fn Audit.new(take records: List<Record>) -> Audit {
  // The claims are just those on the menu.
  claim if succeeds {
    every record in records { menu.are_claims_kept(record, result.claims) }
  }

  claim if succeeds {
    every each in result.claims {
      any record in records { each.is_made_by(record) }
    }
  }

  // The kitchen never supports a claim that the records don't.
  claim if succeeds {
    every each in result.claims {
      is_ruled_out_by(records, each.promise, each.ruled_out)
        and if result.kitchen.supports(each.plate, each.ruled_out) {
          is_safe(records, each.dish.key, each.ruled_out)
        }
    }
  }

  claim if succeeds {
    every record in records { has_no_stray(records, record.statement) }
  }

  // Nothing is used, made into something or served unless some of it is on hand.
  claim if succeeds {
    every record in records { supplies.is_supplied(records, record.statement) }
  }

  // Wherever a diet is named, a `diets` line and a `diet` line both spell it that way. So no one
  // line can bring in a diet by misspelling another.
  claim if succeeds {
    (every key: Text {
      diets.is_listed(records, key) == diets.is_defined(records, key)
    })
      and every each in result.claims {
        if each.promise is :diet(name) { diets.is_defined(records, name.key) }
      }
  }

  // No claim gets a verdict unless the records have a use or say that there was none, and not both.
  claim if succeeds { has_use(records) != says_none_used(records) }

  claim if succeeds { not result.claims.is_empty() }

  // These are the passes. Each looks up names that those before it have added or checked. The first
  // to find mistakes reports all of its own and stops the rest, so their order also decides which
  // mistakes a user sees first.
  diets.check_names(records)
  terms = Glossary(records)
  food_places = Places(records, terms)
  supplies.check_names(records, food_places)
  food_batches = Batches(records, food_places)
  claims = menu_claims(records, food_places, food_batches, terms)
  references.check_names(records)
  by_equipment = equipment_logs(records, food_places)
  cookbook = Cookbook(records)
  links = food_links(records, food_places, cookbook)
  check_no_circle(links, food_places)
  supplies.check_on_hand(records, food_places, food_batches, cookbook)
  check_none_used(records)
  check_complete(records, claims)

  spec of_foods = links
  all_logs = by_equipment.values()
  kitchen = with_contact(food_batches, links, all_logs)
  proof claims_are_safe(records, food_places, food_batches, by_equipment, of_foods, kitchen, claims)

  Audit {
    kitchen,
    claims,
    records,
    foods: food_places,
    batches: food_batches,
    cookbook,
    logs: all_logs,
  }
}

fn check_complete(records: [Record], claims: [MenuClaim]) {
  claim succeeds == (not claims.is_empty() and (has_use(records) or says_none_used(records)))

  if claims.is_empty() { fail Missing.menu }
  if not records.any(record => record.statement is :use(_, _, _) | :no_equipment_used) {
    fail Missing.log
  }
}

// Adds the equipment to the foods' places and links.
fn with_contact(food_batches: Batches, take of_foods: List<Link>, all_logs: [Log]) -> Kitchen {
  claim any links: List<Link> {
    is_made_of(result, links, food_batches, old of_foods, all_logs)
  }

  var all_places = copy food_batches.places, links = of_foods
  for done, log in all_logs {
    invariant every each in all_logs[..done] { each.is_traced(all_places, links) }

    log.add_contact(edit all_places, edit links)
  }

  network = Network(all_places.size, route(food_batches, links))
  Kitchen { places: all_places, network }
}
