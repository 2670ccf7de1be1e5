// Why a dish is safe if the kitchen that was built from the records supports its claim.
part of harm

// All that `Audit.new` makes from the records.
pub spec data Built {
  records: List<Record>,
  foods: Places,
  batches: Batches,
  logs: Map<Text, Log>,
  links: List<Link>,
  kitchen: Kitchen,
}

// What the passes of `Audit.new` claim.
pub spec fn Built.is_faithful(self) -> Bool {
  opaque
  @foods.agrees_with(@records, @records)
    and @foods.all.is_prefix_of(@kitchen.places)
    and (every record in @records { has_links_for(record, @foods, @links) })
    and are_batches_linked(@records, @foods, @links)
    and @batches.agrees_with(@records, @foods)
    and (every record in @records { is_logged(record, @logs, @foods) })
    and are_recorded(@logs, @records, @foods)
    and (every _, log in @logs { log.is_traced(@kitchen.places, @links) })
    and are_routed(@batches, @links, @kitchen.network)
}

// The place is the portion's, or the one that stands for all of its food.
spec fn Built.holds(self, place: Size, portion: Portion) -> Bool {
  @foods.by_key.get(portion.food) is some(food)
    and (place == food or place == @batches.home(food, portion.made))
}

// Something that isn't known to be free has a path of at most `length` links to the place, which
// gets there by the deadline.
spec fn is_reached(
  kitchen: Kitchen,
  ruled_out: Set<Text>,
  place: Size,
  deadline: Minute,
  length: Int,
) -> Bool {
  opaque
  any source: Size {
    any path: List<Link> {
      is_doubt(kitchen, ruled_out, source, path, place, deadline) and path.size <= length
    }
  }
}

spec fn is_doubt(
  kitchen: Kitchen,
  ruled_out: Set<Text>,
  source: Size,
  path: [Link],
  place: Size,
  deadline: Minute,
) -> Bool {
  source < kitchen.places.size
    and not is_known_free(kitchen.places[source].contents, ruled_out)
    and kitchen.network.is_path(path, source, place, :contact)
    and every link in path {
      if link.time() is some(time) { time.start <= deadline }
    }
}

proof fn reached_by(
  kitchen: Kitchen,
  ruled_out: Set<Text>,
  source: Size,
  path: [Link],
  place: Size,
  deadline: Minute,
  length: Int,
) {
  require is_doubt(kitchen, ruled_out, source, path, place, deadline),
    path.size <= length <= 1 << 40
  claim is_reached(kitchen, ruled_out, place, deadline, length)
}

proof fn one_more_link(
  kitchen: Kitchen,
  ruled_out: Set<Text>,
  link: Link,
  before: Minute,
  deadline: Minute,
  length: Int,
) {
  require is_reached(kitchen, ruled_out, link.from, before, length), kitchen.network.has(link)
  require length < 1 << 40, before <= deadline
  require if link.time() is some(time) { before <= time.end and time.start <= deadline }
  claim is_reached(kitchen, ruled_out, link.to, deadline, length + 1)

  prove every source: Size {
    every path: List<Link> {
      if is_doubt(kitchen, ruled_out, source, path, link.from, before) and path.size <= length {
        is_reached(kitchen, ruled_out, link.to, deadline, length + 1)
      }
    }
  } by {
    reached_by(kitchen, ruled_out, source, path + [link], link.to, deadline, length + 1)
  }
}

proof fn declaration_is_kept(built: Built, ruled_out: Set<Text>, food: Text, place: Size) {
  require built.is_faithful(), built.foods.by_key.get(food) == place
  claim place < built.kitchen.places.size
  claim if is_known_free(built.kitchen.places[place].contents, ruled_out) {
    is_declared_free(built.records, ruled_out, food)
  }

  prove place < built.foods.all.size and built.kitchen.places[place] == built.foods.all[place]
}

proof fn cleanings_are_kept(built: Built, station: Text, log: Log, from: Minute?, to: Minute) {
  require built.is_faithful(), built.logs.get(station) == log
  claim if log.is_cleaned(from, to) { is_cleaned(built.records, station, from, to) }
}

proof fn name_is_kept(built: Built, portion: Portion, food: Size, at: Minute) {
  require built.is_faithful(), built.foods.by_key.get(portion.food) == food
  require is_meant(built.records, portion, at)
  claim built.batches.place_at(food, at) == built.batches.home(food, portion.made)

  if portion.made is some(made) {
    batches.name_means_batch(
      built.batches, built.records, built.foods, portion.food, food, made, at,
    )
  } else {
    batches.name_means_recipe(built.batches, built.records, built.foods, portion.food, food, at)
  }
}

proof fn link_is_routed(built: Built, link: Link, from: Size, to: Size) {
  require built.is_faithful(), built.links.has(link)
  require starts_at(built.batches, link, from), ends_at(built.batches, link, to)
  claim built.kitchen.network.has(Link { ..link, from, to })
}

proof fn link_is_followed(
  built: Built,
  ruled_out: Set<Text>,
  link: Link,
  from: Size,
  to: Size,
  before: Minute,
  deadline: Minute,
  length: Int,
) {
  require built.is_faithful(), built.links.has(link)
  require starts_at(built.batches, link, from), ends_at(built.batches, link, to)
  require is_reached(built.kitchen, ruled_out, from, before, length)
  require length < 1 << 40, before <= deadline
  require if link.time() is some(time) { before <= time.end and time.start <= deadline }
  claim is_reached(built.kitchen, ruled_out, to, deadline, length + 1)

  one_more_link(built.kitchen, ruled_out, Link { ..link, from, to }, before, deadline, length)
}

proof fn undeclared_is_reached(
  built: Built,
  ruled_out: Set<Text>,
  portion: Portion,
  place: Size,
  deadline: Minute,
  length: Int,
) {
  require built.is_faithful(), built.holds(place, portion), 0 <= length <= 1 << 40
  require not is_declared_free(built.records, ruled_out, portion.food)
  claim is_reached(built.kitchen, ruled_out, place, deadline, length)

  spec food = built.foods.by_key[portion.food]
  declaration_is_kept(built, ruled_out, portion.food, food)

  // A recipe is never the source, so this food has just the one place.
  batches.only_recipes_have_batches(
    built.batches, built.records, built.foods, portion.food, food, portion.made,
  )
  reached_by(built.kitchen, ruled_out, place, [], place, deadline, length)
}

// The period has this minute, and the links of a use in that period lead to and from the portion.
spec fn Built.is_present(self, portion: Portion, during: Period, at: Minute) -> Bool {
  during.has(at)
    and @foods.by_key.get(portion.food) is some(food)
    and @batches.is_place_during(food, during, @batches.home(food, portion.made))
}

proof fn use_is_kept(built: Built, station: Text, portion: Portion, at: Minute) {
  require built.is_faithful(), is_used(built.records, station, portion, at)
  claim built.logs.get(station) is some(log)
    and built.foods.by_key.get(portion.food) is some(place)
    and any use in log.uses {
      built.is_present(portion, use.during, at) and use.foods.has(place)
    }

  spec food = built.foods.by_key[portion.food]
  prove every during: Period {
    if is_in_use(built.records, portion.food, portion.made, during) {
      built.batches.is_place_during(food, during, built.batches.home(food, portion.made))
    }
  } by {
    batches.use_means_batch(
      built.batches, built.records, built.foods, portion.food, food, portion.made, during,
    )
  }
}

proof fn uncleaned_is_reached(
  built: Built,
  ruled_out: Set<Text>,
  portion: Portion,
  place: Size,
  at: Minute,
  deadline: Minute,
  length: Int,
) {
  require built.is_faithful(), built.holds(place, portion)
  require uses_uncleaned(built.records, portion, at), at <= deadline, 1 <= length <= 1 << 40
  claim is_reached(built.kitchen, ruled_out, place, deadline, length)

  spec food = built.foods.by_key[portion.food]
  prove every station: Text {
    if is_used(built.records, station, portion, at)
        and not is_cleaned(built.records, station, none, at) {
      any during: Period {
        built.is_present(portion, during, at)
          and meets_uncleaned(built.kitchen.places, built.links, food, during)
      }
    }
  } by {
    use_is_kept(built, station, portion, at)
    cleanings_are_kept(built, station, built.logs[station], none, at)
  }

  prove every link in built.links {
    if link.to == food
        and link.passage is :picked_up(during)
        and built.is_present(portion, during, at)
        and link.from < built.kitchen.places.size
        and built.kitchen.places[link.from].contents is :uncleaned {
      is_reached(built.kitchen, ruled_out, place, deadline, length)
    }
  } by {
    link_is_routed(built, link, link.from, place)
    reached_by(
      built.kitchen,
      ruled_out,
      link.from,
      [Link { ..link, to: place }],
      place,
      deadline,
      length,
    )
  }
}

// The links lead from `other` to some equipment in the minute `left`, and on to the portion in the
// minute `at`.
spec fn Built.passes(self, other: Portion, left: Minute, portion: Portion, at: Minute) -> Bool {
  opaque
  @foods.by_key.get(other.food) is some(from)
    and @foods.by_key.get(portion.food) is some(to)
    and any earlier: Period {
      any later: Period {
        @is_present(other, earlier, left)
          and @is_present(portion, later, at)
          and has_contact(@links, from, earlier, to, later)
      }
    }
}

proof fn touch_is_linked(
  built: Built,
  station: Text,
  other: Portion,
  left: Minute,
  portion: Portion,
  at: Minute,
) {
  require built.is_faithful(), left <= at, not is_cleaned(built.records, station, left, at)
  require is_used(built.records, station, other, left), is_used(built.records, station, portion, at)
  claim built.passes(other, left, portion, at)

  use_is_kept(built, station, other, left)
  use_is_kept(built, station, portion, at)
  cleanings_are_kept(built, station, built.logs[station], left, at)
}

proof fn contact_is_followed(
  built: Built,
  ruled_out: Set<Text>,
  other: Portion,
  left: Minute,
  portion: Portion,
  at: Minute,
  place: Size,
  deadline: Minute,
  length: Int,
) {
  require built.is_faithful(), built.passes(other, left, portion, at), left <= at <= deadline
  require built.reaches(ruled_out, other, left, length)
  require built.holds(place, portion), length + 2 <= 1 << 40
  claim is_reached(built.kitchen, ruled_out, place, deadline, length + 2)

  spec from = built.foods.by_key[other.food]
  spec to = built.foods.by_key[portion.food]
  spec start = built.batches.home(from, other.made)
  prove every first in built.links {
    every second in built.links {
      if first.from == from
          and first.passage is :left_on(earlier)
          and built.is_present(other, earlier, left)
          and second.from == first.to
          and second.to == to
          and second.passage is :picked_up(later)
          and built.is_present(portion, later, at) {
        is_reached(built.kitchen, ruled_out, place, deadline, length + 2)
      }
    }
  } by {
    link_is_followed(built, ruled_out, first, start, first.to, left, left, length)
    link_is_followed(built, ruled_out, second, first.to, place, left, deadline, length + 1)
  }
}

// The portion has been reached, both at its own place and at its food's.
spec fn Built.reaches(
  self,
  ruled_out: Set<Text>,
  portion: Portion,
  deadline: Minute,
  length: Int,
) -> Bool {
  @foods.by_key.get(portion.food) is some(food)
    and is_reached(@kitchen, ruled_out, food, deadline, length)
    and is_reached(@kitchen, ruled_out, @batches.home(food, portion.made), deadline, length)
}

proof fn touch_is_followed(
  built: Built,
  ruled_out: Set<Text>,
  other: Portion,
  left: Minute,
  portion: Portion,
  place: Size,
  deadline: Minute,
  length: Int,
) {
  require built.is_faithful(), built.holds(place, portion), length + 2 <= 1 << 40
  require is_touched(built.records, other, left, portion, deadline)
  require built.reaches(ruled_out, other, left, length)
  claim is_reached(built.kitchen, ruled_out, place, deadline, length + 2)

  prove every station: Text {
    every at: Minute {
      if left <= at <= deadline
          and is_used(built.records, station, other, left)
          and is_used(built.records, station, portion, at)
          and not is_cleaned(built.records, station, left, at) {
        is_reached(built.kitchen, ruled_out, place, deadline, length + 2)
      }
    }
  } by {
    touch_is_linked(built, station, other, left, portion, at)
    contact_is_followed(built, ruled_out, other, left, portion, at, place, deadline, length)
  }
}

proof fn part_is_followed(
  built: Built,
  ruled_out: Set<Text>,
  other: Portion,
  portion: Portion,
  place: Size,
  deadline: Minute,
  length: Int,
) {
  require built.is_faithful(), built.holds(place, portion), length < 1 << 40
  require is_part(built.records, other, portion), built.reaches(ruled_out, other, deadline, length)
  claim is_reached(built.kitchen, ruled_out, place, deadline, length + 1)

  prove every link in built.links {
    if joins(link, built.foods, other.food, portion.food)
        and link.time() is none
        and (link.passage is :substitute or portion.made is none) {
      is_reached(built.kitchen, ruled_out, place, deadline, length + 1)
    }
  } by {
    spec from = if link.from == link.to { built.batches.home(link.from, none) } else { link.from }
    link_is_followed(built, ruled_out, link, from, place, deadline, deadline, length)
  }
}

proof fn batch_is_linked(
  built: Built,
  other: Portion,
  at: Minute,
  portion: Portion,
  deadline: Minute,
) {
  require built.is_faithful(), is_taken_in(built.records, other, at, portion, deadline)
  claim has_link_at(built.links, built.foods, other.food, portion.food, at)
  claim is_meant(built.records, other, at)
    and is_meant(built.records, portion, at)
    and at <= deadline
}

proof fn batch_is_followed(
  built: Built,
  ruled_out: Set<Text>,
  other: Portion,
  at: Minute,
  portion: Portion,
  place: Size,
  deadline: Minute,
  length: Int,
) {
  require built.is_faithful(), built.holds(place, portion), length < 1 << 40
  require is_taken_in(built.records, other, at, portion, deadline)
  require built.reaches(ruled_out, other, at, length)
  claim is_reached(built.kitchen, ruled_out, place, deadline, length + 1)

  batch_is_linked(built, other, at, portion, deadline)
  prove every link in built.links {
    if joins(link, built.foods, other.food, portion.food)
        and link.time() == Period.at(at)
        and link.passage is :ingredient(_) | :alternative(_, _) {
      is_reached(built.kitchen, ruled_out, place, deadline, length + 1)
    }
  } by {
    name_is_kept(built, other, link.from, at)
    name_is_kept(built, portion, link.to, at)
    spec from = built.batches.place_at(link.from, at)
    link_is_followed(built, ruled_out, link, from, place, at, deadline, length)
  }
}

// By induction on the depth, whatever the records carry to a portion has a path to its places.
proof fn carried_is_reached(
  built: Built,
  ruled_out: Set<Text>,
  portion: Portion,
  place: Size,
  deadline: Minute,
  depth: Int,
) {
  require built.is_faithful(), built.holds(place, portion), 0 <= depth < 1 << 32
  require may_carry(built.records, ruled_out, portion, deadline, depth)
  decreases depth
  claim is_reached(built.kitchen, ruled_out, place, deadline, 2 * depth + 1)

  spec is_found = is_reached(built.kitchen, ruled_out, place, deadline, 2 * depth + 1)
  prove if not is_declared_free(built.records, ruled_out, portion.food) { is_found } by {
    undeclared_is_reached(built, ruled_out, portion, place, deadline, 2 * depth + 1)
  }

  prove every at: Minute {
    if at <= deadline and uses_uncleaned(built.records, portion, at) { is_found }
  } by {
    uncleaned_is_reached(built, ruled_out, portion, place, at, deadline, 2 * depth + 1)
  }

  prove every other: Portion {
    every at: Minute {
      if depth > 0
          and built.foods.by_key.has(other.food)
          and may_carry(built.records, ruled_out, other, at, depth - 1) {
        built.reaches(ruled_out, other, at, 2 * depth - 1)
      }
    }
  } by {
    spec food = built.foods.by_key[other.food]
    carried_is_reached(built, ruled_out, other, food, at, depth - 1)
    carried_is_reached(built, ruled_out, other, built.batches.home(food, other.made), at, depth - 1)
  }

  prove every other: Portion {
    if depth > 0
        and is_part(built.records, other, portion)
        and may_carry(built.records, ruled_out, other, deadline, depth - 1) {
      is_found
    }
  } by {
    part_is_followed(built, ruled_out, other, portion, place, deadline, 2 * depth - 1)
  }

  prove every other: Portion {
    every at: Minute {
      if depth > 0
          and is_taken_in(built.records, other, at, portion, deadline)
          and may_carry(built.records, ruled_out, other, at, depth - 1) {
        is_found
      }
    }
  } by {
    batch_is_linked(built, other, at, portion, deadline)
    batch_is_followed(built, ruled_out, other, at, portion, place, deadline, 2 * depth - 1)
  }

  prove every other: Portion {
    every left: Minute {
      if depth > 0
          and is_touched(built.records, other, left, portion, deadline)
          and may_carry(built.records, ruled_out, other, left, depth - 1) {
        is_found
      }
    }
  } by {
    touch_is_followed(built, ruled_out, other, left, portion, place, deadline, 2 * depth - 1)
  }
}

pub proof fn supported_is_safe(built: Built, dish: Text, plate: Size, ruled_out: Set<Text>) {
  require built.is_faithful()
  require built.foods.by_key.get(dish) is some(food)
    and built.batches.place_at(food, serving_time) == plate
  require built.kitchen.supports(plate, ruled_out)
  claim is_safe(built.records, dish, ruled_out)

  prove every portion: Portion {
    every depth: u32 {
      if portion.food == dish
          and is_meant(built.records, portion, serving_time)
          and may_carry(built.records, ruled_out, portion, serving_time, depth) {
        is_reached(built.kitchen, ruled_out, plate, serving_time, 2 * Int(depth) + 1)
      }
    }
  } by {
    name_is_kept(built, portion, built.foods.by_key[dish], serving_time)
    carried_is_reached(built, ruled_out, portion, plate, serving_time, depth)
  }
}
