// Why what the passes claim adds up to the safety of every supported claim.
part of audit

// The kitchen has all of `links`, which include the foods' own and those of each log.
spec fn is_made_of(
  kitchen: Kitchen,
  links: [Link],
  food_batches: Batches,
  of_foods: [Link],
  all_logs: [Log],
) -> Bool {
  food_batches.places.is_prefix_of(kitchen.places)
    and of_foods.is_prefix_of(links)
    and (every log in all_logs { log.is_traced(kitchen.places, links) })
    and are_routed(food_batches, links, kitchen.network)
}

proof fn claims_are_safe(
  records: List<Record>,
  food_places: Places,
  food_batches: Batches,
  by_equipment: Map<Text, Log>,
  of_foods: List<Link>,
  kitchen: Kitchen,
  claims: [MenuClaim],
) {
  require food_places.agrees_with(records, records)
  require food_batches.agrees_with(records, food_places)
  require food_places.all.is_prefix_of(food_batches.places)
  require every each in claims { each.is_faithful(records, food_places, food_batches) }
  require logs.are_recorded(by_equipment, records, food_places)
  require every record in records { logs.is_logged(record, by_equipment, food_places) }
  require every record in records { recipes.has_links_for(record, food_places, of_foods) }
  require recipes.are_batches_linked(records, food_places, of_foods)
  require any links: List<Link> {
    is_made_of(kitchen, links, food_batches, of_foods, by_equipment.values())
  }

  claim every each in claims {
    if kitchen.supports(each.plate, each.ruled_out) {
      is_safe(records, each.dish.key, each.ruled_out)
    }
  } by {
    prove every links: List<Link> {
      if is_made_of(kitchen, links, food_batches, of_foods, by_equipment.values()) {
        is_safe(records, each.dish.key, each.ruled_out)
      }
    } by {
      recipes.batches_stay_linked(records, food_places, of_foods, links)
      harm.supported_is_safe(
        Built {
          records,
          foods: food_places,
          batches: food_batches,
          logs: by_equipment,
          links,
          kitchen,
        },
        each.dish.key,
        each.plate,
        each.ruled_out,
      )
    }
  }
}
