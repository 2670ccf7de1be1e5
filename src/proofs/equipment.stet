// Why one log's contact survives the adding of another's.
part of equipment

// More places and more links take nothing away.
pub proof fn stays_traced(
  log: Log,
  places: [Place],
  links: [Link],
  more_places: [Place],
  more_links: [Link],
) {
  require log.is_traced(places, links), places.is_prefix_of(more_places)
  require every link in links { more_links.has(link) }
  claim log.is_traced(more_places, more_links)
}
