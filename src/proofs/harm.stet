// Why a dish is safe if the kitchen that was built from the records supports its claim.
part of harm

// All that `Audit.new` makes from the records.
pub spec data Built {
  records: List<Record>,
  foods: Places,
  logs: Map<Text, Log>,
  links: List<Link>,
  kitchen: Kitchen,
}

// What the passes of `Audit.new` claim.
pub spec fn Built.is_faithful(self) -> Bool {
  opaque
  @foods.agrees_with(@records, @records)
    and @foods.all.is_prefix_of(@kitchen.places)
    and (every record in @records { is_linked(record, @foods, @links) })
    and (every record in @records { is_logged(record, @logs, @foods) })
    and are_recorded(@logs, @records, @foods)
    and (every _, log in @logs { log.is_traced(@kitchen.places, @links) })
    and every link in @links { @kitchen.network.has(link) }
}

// Something that isn't known to be free has a path of at most `length` links to the place, which
// gets there by the deadline.
spec fn is_reached(
  kitchen: Kitchen,
  ruled_out: Set<Text>,
  place: Size,
  deadline: Minute,
  length: Int,
) -> Bool {
  opaque
  any source: Size {
    any path: List<Link> {
      is_doubt(kitchen, ruled_out, source, path, place, deadline) and path.size <= length
    }
  }
}

spec fn is_doubt(
  kitchen: Kitchen,
  ruled_out: Set<Text>,
  source: Size,
  path: [Link],
  place: Size,
  deadline: Minute,
) -> Bool {
  source < kitchen.places.size
    and not is_known_free(kitchen.places[source].contents, ruled_out)
    and kitchen.network.is_path(path, source, place, :contact)
    and every link in path {
      if link.time() is some(time) { time <= deadline }
    }
}

proof fn reached_by(
  kitchen: Kitchen,
  ruled_out: Set<Text>,
  source: Size,
  path: [Link],
  place: Size,
  deadline: Minute,
  length: Int,
) {
  require is_doubt(kitchen, ruled_out, source, path, place, deadline),
    path.size <= length <= 1 << 40
  claim is_reached(kitchen, ruled_out, place, deadline, length)
}

proof fn one_more_link(
  kitchen: Kitchen,
  ruled_out: Set<Text>,
  link: Link,
  before: Minute,
  deadline: Minute,
  length: Int,
) {
  require is_reached(kitchen, ruled_out, link.from, before, length), kitchen.network.has(link)
  require length < 1 << 40, before <= deadline
  require if link.time() is some(time) { before <= time <= deadline }
  claim is_reached(kitchen, ruled_out, link.to, deadline, length + 1)

  prove every source: Size {
    every path: List<Link> {
      if is_doubt(kitchen, ruled_out, source, path, link.from, before) and path.size <= length {
        is_reached(kitchen, ruled_out, link.to, deadline, length + 1)
      }
    }
  } by {
    reached_by(kitchen, ruled_out, source, path + [link], link.to, deadline, length + 1)
  }
}

proof fn declaration_is_kept(built: Built, ruled_out: Set<Text>, food: Text, place: Size) {
  require built.is_faithful(), built.foods.by_key.get(food) == place
  claim place < built.kitchen.places.size
  claim if is_known_free(built.kitchen.places[place].contents, ruled_out) {
    is_declared_free(built.records, ruled_out, food)
  }

  prove place < built.foods.all.size and built.kitchen.places[place] == built.foods.all[place]
}

proof fn cleanings_are_kept(built: Built, station: Text, log: Log, from: Minute?, to: Minute) {
  require built.is_faithful(), built.logs.get(station) == log
  claim if log.is_cleaned(from, to) { is_cleaned(built.records, station, from, to) }
}

proof fn use_is_kept(built: Built, station: Text, food: Text, at: Minute) {
  require built.is_faithful(), is_used(built.records, station, food, at)
  claim built.logs.get(station) is some(log)
    and built.foods.by_key.get(food) is some(place)
    and any use in log.uses { use.at == at and use.foods.has(place) }
}

proof fn uncleaned_is_reached(
  built: Built,
  ruled_out: Set<Text>,
  food: Text,
  place: Size,
  at: Minute,
  deadline: Minute,
  length: Int,
) {
  require built.is_faithful(), built.foods.by_key.get(food) == place
  require uses_uncleaned(built.records, food, at), at <= deadline, 1 <= length <= 1 << 40
  claim is_reached(built.kitchen, ruled_out, place, deadline, length)

  prove every station: Text {
    if is_used(built.records, station, food, at)
        and not is_cleaned(built.records, station, none, at) {
      meets_uncleaned(built.kitchen.places, built.links, place, at)
    }
  } by {
    use_is_kept(built, station, food, at)
    cleanings_are_kept(built, station, built.logs[station], none, at)
  }

  prove every link in built.links {
    if link.to == place
        and link.passage == :picked_up(at)
        and link.from < built.kitchen.places.size
        and built.kitchen.places[link.from].contents is :uncleaned {
      is_reached(built.kitchen, ruled_out, place, deadline, length)
    }
  } by {
    reached_by(built.kitchen, ruled_out, link.from, [link], place, deadline, length)
  }
}

proof fn touch_is_linked(
  built: Built,
  other: Text,
  left: Minute,
  food: Text,
  place: Size,
  deadline: Minute,
) {
  require built.is_faithful(), built.foods.by_key.get(food) == place
  require is_touched(built.records, other, left, food, deadline)
  claim built.foods.by_key.get(other) is some(from) and any at: Minute {
    left <= at <= deadline and has_contact(built.links, from, left, place, at)
  }

  prove every station: Text {
    every at: Minute {
      if left <= at
          and is_used(built.records, station, other, left)
          and is_used(built.records, station, food, at)
          and not is_cleaned(built.records, station, left, at) {
        built.foods.by_key.get(other) is some(from)
          and has_contact(built.links, from, left, place, at)
      }
    }
  } by {
    use_is_kept(built, station, other, left)
    use_is_kept(built, station, food, at)
    cleanings_are_kept(built, station, built.logs[station], left, at)
  }
}

proof fn contact_is_followed(
  built: Built,
  ruled_out: Set<Text>,
  from: Size,
  left: Minute,
  to: Size,
  at: Minute,
  deadline: Minute,
  length: Int,
) {
  require built.is_faithful(), has_contact(built.links, from, left, to, at), left <= at <= deadline
  require is_reached(built.kitchen, ruled_out, from, left, length), length + 2 <= 1 << 40
  claim is_reached(built.kitchen, ruled_out, to, deadline, length + 2)

  prove every first in built.links {
    every second in built.links {
      if first.from == from
          and first.passage == :left_on(left)
          and second.from == first.to
          and second.to == to
          and second.passage == :picked_up(at) {
        is_reached(built.kitchen, ruled_out, to, deadline, length + 2)
      }
    }
  } by {
    one_more_link(built.kitchen, ruled_out, first, left, left, length)
    one_more_link(built.kitchen, ruled_out, second, left, deadline, length + 1)
  }
}

proof fn part_is_linked(built: Built, other: Text, food: Text) {
  require built.is_faithful(), is_part(built.records, other, food)
  claim any link in built.links {
    joins(link, built.foods, other, food)
      and link.time() is none
      and built.kitchen.network.has(link)
  }
}

// By induction on the depth, whatever the records carry to a food has a path to that food's place.
proof fn carried_is_reached(
  built: Built,
  ruled_out: Set<Text>,
  food: Text,
  place: Size,
  deadline: Minute,
  depth: Int,
) {
  require built.is_faithful(), built.foods.by_key.get(food) == place, 0 <= depth < 1 << 32
  require may_carry(built.records, ruled_out, food, deadline, depth)
  decreases depth
  claim is_reached(built.kitchen, ruled_out, place, deadline, 2 * depth + 1)

  spec is_found = is_reached(built.kitchen, ruled_out, place, deadline, 2 * depth + 1)
  prove if not is_declared_free(built.records, ruled_out, food) { is_found } by {
    declaration_is_kept(built, ruled_out, food, place)
    reached_by(built.kitchen, ruled_out, place, [], place, deadline, 2 * depth + 1)
  }

  prove every at: Minute {
    if at <= deadline and uses_uncleaned(built.records, food, at) { is_found }
  } by {
    uncleaned_is_reached(built, ruled_out, food, place, at, deadline, 2 * depth + 1)
  }

  prove every other: Text {
    if depth > 0
        and is_part(built.records, other, food)
        and may_carry(built.records, ruled_out, other, deadline, depth - 1) {
      is_found
    }
  } by {
    part_is_linked(built, other, food)
    prove every link in built.links {
      if joins(link, built.foods, other, food)
          and link.time() is none
          and built.kitchen.network.has(link) {
        is_found
      }
    } by {
      carried_is_reached(built, ruled_out, other, link.from, deadline, depth - 1)
      one_more_link(built.kitchen, ruled_out, link, deadline, deadline, 2 * depth - 1)
    }
  }

  prove every other: Text {
    every left: Minute {
      if depth > 0
          and is_touched(built.records, other, left, food, deadline)
          and may_carry(built.records, ruled_out, other, left, depth - 1) {
        is_found
      }
    }
  } by {
    touch_is_linked(built, other, left, food, place, deadline)
    carried_is_reached(built, ruled_out, other, built.foods.by_key[other], left, depth - 1)
    prove every at: Minute {
      if left <= at <= deadline
          and has_contact(built.links, built.foods.by_key[other], left, place, at) {
        is_found
      }
    } by {
      contact_is_followed(
        built,
        ruled_out,
        built.foods.by_key[other],
        left,
        place,
        at,
        deadline,
        2 * depth - 1,
      )
    }
  }
}

pub proof fn supported_is_safe(built: Built, dish: Text, plate: Size, ruled_out: Set<Text>) {
  require built.is_faithful(), built.foods.by_key.get(dish) == plate
  require built.kitchen.supports(plate, ruled_out)
  claim is_safe(built.records, dish, ruled_out)

  prove every depth: u32 {
    if may_carry(built.records, ruled_out, dish, Int.max_value(), depth) {
      is_reached(built.kitchen, ruled_out, plate, Int.max_value(), 2 * Int(depth) + 1)
    }
  } by {
    carried_is_reached(built, ruled_out, dish, plate, Int.max_value(), depth)
  }
}
