// Turns recipes, batches and substitutes into links.
import graph
import ./citations { Citation }
import ./foods { is_in_list }
import ./minutes { Minute }
import ./network { Link }
import ./places { Places }
import ./records { Ingredient, Intake, Mistake, Mistakes, Name, Record, Statement }

// The statement has the food `from` as an ingredient of `to`, after an `or` in it, or as a
// kitchen-wide substitute for it.
pub spec fn goes_into(statement: Statement, from: Text, to: Text) -> Bool {
  match statement {
    :recipe(name, ingredients) => name.key == to and is_in_list(ingredients, from)
    :substitute(name, substitutes) => name.key == to
      and any other in substitutes { other.key == from }
    else => false
  }
}

spec fn is_in_recipe(records: [Record], food: Text, ingredient: Ingredient) -> Bool {
  any record in records {
    record.statement is :recipe(name, ingredients)
      and name.key == food
      and ingredients.has(ingredient)
  }
}

// The intake's list has this ingredient, or its food's recipe does if it has no list.
pub spec fn is_in_batch(records: [Record], intake: Intake, ingredient: Ingredient) -> Bool {
  list = intake.list else return is_in_recipe(records, intake.food.key, ingredient)
  list.has(ingredient)
}

// A `make` of `to` in this minute, or an addition to it, has the food `from` as an ingredient or
// after an `or`.
pub spec fn goes_into_batch(records: [Record], from: Text, to: Text, at: Minute) -> Bool {
  any record in records {
    record.statement is :intake(intake)
      and intake.at == at
      and intake.food.key == to
      and any each: Ingredient {
        is_in_batch(records, intake, each)
          and (each.name.key == from or any other in each.alternatives { other.key == from })
      }
  }
}

pub spec fn joins(link: Link, places: Places, from: Text, to: Text) -> Bool {
  places.by_key.get(from) == link.from and places.by_key.get(to) == link.to
}

// The link cites this record, and is of the kind that the record gives.
pub spec fn is_link_of(link: Link, places: Places, record: Record) -> Bool {
  link.citation == record.citation and match record.statement {
    :recipe(name, ingredients) => any each in ingredients {
      is_ingredient_link(link, places, each, name, none)
    }
    :substitute(name, substitutes) => link.passage is :substitute
      and any other in substitutes { joins(link, places, other.key, name.key) }
    else => false
  }
}

// The link cites this `make` or addition, and leads into its food at its time.
pub spec fn is_batch_link_of(
  link: Link,
  places: Places,
  records: [Record],
  record: Record,
) -> Bool {
  opaque
  link.citation == record.citation
    and record.statement is :intake(intake)
    and any each: Ingredient {
      is_in_batch(records, intake, each)
        and is_ingredient_link(link, places, each, intake.food, intake.at)
    }
}

pub spec fn is_ingredient_link(
  link: Link,
  places: Places,
  ingredient: Ingredient,
  recipe: Name,
  taken_at: Minute?,
) -> Bool {
  match link.passage {
    :ingredient(at) => at == taken_at and joins(link, places, ingredient.name.key, recipe.key)
    :alternative(original, at) => at == taken_at
      and places.by_key.get(ingredient.name.key) == original
      and any other in ingredient.alternatives { joins(link, places, other.key, recipe.key) }
    else => false
  }
}

// Every ingredient and every substitute in this record has a link, which holds at all times.
pub spec fn has_links_for(record: Record, places: Places, links: [Link]) -> Bool {
  every from: Text {
    every to: Text {
      if goes_into(record.statement, from, to) {
        any link in links {
          joins(link, places, from, to)
            and link.time() is none
            and (link.passage is :substitute) == (record.statement is :substitute(_, _))
        }
      }
    }
  }
}

pub spec fn has_link_at(
  links: [Link],
  places: Places,
  from: Text,
  to: Text,
  taken_at: Minute?,
) -> Bool {
  any link in links {
    joins(link, places, from, to)
      and link.passage is :ingredient(at) | :alternative(_, at)
      and at == taken_at
  }
}

// The ingredient and each of its substitutes have a link into the food.
spec fn is_taken(
  links: [Link],
  places: Places,
  ingredient: Ingredient,
  to: Text,
  taken_at: Minute?,
) -> Bool {
  has_link_at(links, places, ingredient.name.key, to, taken_at)
    and every other in ingredient.alternatives {
      has_link_at(links, places, other.key, to, taken_at)
    }
}

// All that goes into a batch has a link, which holds at the time of its `make` or addition.
pub spec fn are_batches_linked(records: [Record], places: Places, links: [Link]) -> Bool {
  opaque
  every record in records {
    every each: Ingredient {
      if record.statement is :intake(intake) and is_in_batch(records, intake, each) {
        is_taken(links, places, each, intake.food.key, intake.at)
      }
    }
  }
}

pub proof fn batches_stay_linked(records: [Record], places: Places, links: [Link], more: [Link]) {
  require are_batches_linked(records, places, links), every link in links { more.has(link) }
  claim are_batches_linked(records, places, more)
}

// The ingredients of each `recipe` line, by its food's key.
pub type Cookbook {
  recipes: Map<Text, List<Ingredient>>,
  pub readonly records: ProofOnly<List<Record>>,
}
  claim has_recipes(@recipes, @records)

spec fn has_recipes(recipes: Map<Text, List<Ingredient>>, records: [Record]) -> Bool {
  every food: Text {
    every each: Ingredient {
      is_in_recipe(records, food, each) == (recipes.get(food) is some(list) and list.has(each))
    }
  }
}

pub fn Cookbook.new(records: [Record]) -> Cookbook {
  claim result.records == records

  var recipes = Map<Text, List<Ingredient>>()
  for done, record in records {
    invariant has_recipes(recipes, records[..done])

    :recipe(name, ingredients) = record.statement else continue
    recipes.get_or_insert(name.key, []).extend(ingredients)
  }

  Cookbook { recipes, records: proof_only(records) }
}

// Returns what the intake puts in a batch. Its own list replaces the recipe.
pub fn Cookbook.ingredients(self, intake: Intake) -> [Ingredient] {
  claim every each: Ingredient { result.has(each) == is_in_batch(@records, intake, each) }

  if intake.list is some(list) { return list }
  @recipes.get(intake.food.key) else panic("every food that's made has a recipe")
}

// The recipes' links come first, so that a search prefers them.
pub fn food_links(records: [Record], places: Places, cookbook: Cookbook) -> List<Link> {
  proved require cookbook.records == records

  claim every record in records { has_links_for(record, places, result) }
  claim are_batches_linked(records, places, result)
  claim every link: Link {
    result.has(link) == any record in records {
      is_link_of(link, places, record) or is_batch_link_of(link, places, records, record)
    }
  }

  records.flat_map(record => recipe_links(record, places))
    + all_batch_links(records, places, cookbook)
    + records.flat_map(record => substitute_links(record, places))
}

fn recipe_links(record: Record, places: Places) -> List<Link> {
  claim if record.statement is :recipe(_, _) { has_links_for(record, places, result) }
  claim every link: Link {
    result.has(link) == (record.statement is :recipe(_, _) and is_link_of(link, places, record))
  }

  :recipe(name, ingredients) = record.statement else return []
  ingredients.flat_map(each => ingredient_links(each, name, none, record.citation, places))
}

fn all_batch_links(records: [Record], places: Places, cookbook: Cookbook) -> List<Link> {
  proved require cookbook.records == records

  claim are_batches_linked(records, places, result)
  claim every link: Link {
    result.has(link) == any record in records { is_batch_link_of(link, places, records, record) }
  }

  // With the latest batch first, a search needn't come back to an ingredient for a later deadline.
  links = records.flat_map(record => batch_links(record, places, cookbook))
  prove are_batches_linked(records, places, links)
  links.sorted_by(link => -(link.time() else panic("a batch has a time")).end)
}

fn batch_links(record: Record, places: Places, cookbook: Cookbook) -> List<Link> {
  claim every each: Ingredient {
    if record.statement is :intake(intake) and is_in_batch(cookbook.records, intake, each) {
      is_taken(result, places, each, intake.food.key, intake.at)
    }
  }

  claim every link: Link {
    result.has(link) == is_batch_link_of(link, places, cookbook.records, record)
  }

  :intake(intake) = record.statement else return []
  cookbook.ingredients(intake)
    .flat_map(each => ingredient_links(each, intake.food, intake.at, record.citation, places))
}

fn ingredient_links(
  ingredient: Ingredient,
  recipe: Name,
  taken_at: Minute?,
  citation: Citation,
  places: Places,
) -> List<Link> {
  claim is_taken(result, places, ingredient, recipe.key, taken_at)
  claim every link: Link {
    result.has(link)
      == (link.citation == citation
        and is_ingredient_link(link, places, ingredient, recipe, taken_at))
  }

  original = places.of(ingredient.name)
  to = places.of(recipe)
  [Link { from: original, to, passage: :ingredient(taken_at), citation }]
    + ingredient.alternatives.map(other => Link {
      from: places.of(other),
      to,
      passage: :alternative(original, taken_at),
      citation,
    })
}

fn substitute_links(record: Record, places: Places) -> List<Link> {
  claim if record.statement is :substitute(_, _) { has_links_for(record, places, result) }
  claim every link: Link {
    result.has(link) == (record.statement is :substitute(_, _) and is_link_of(link, places, record))
  }

  :substitute(name, substitutes) = record.statement else return []
  to = places.of(name)
  substitutes.map(other => Link {
    from: places.of(other),
    to,
    passage: :substitute,
    citation: record.citation,
  })
}

// A food that's made from itself hides what its first batch was made from.
pub fn check_no_circle(links: [Link], places: Places) {
  listed = links.filter(link => link.passage is :ingredient(_) | :alternative(_, _))
  edges = listed.map(link => (link.to, link.from))
  :cycle(cycle) = graph.dependency_order(places.by_key.values(), edges) else return
  first = places.all[cycle[0]]
  names = cycle.map(place => places.all[place].name).join(" uses ")
  message = "{names} uses {first.name}: record an earlier batch under a name of its own"
  citation = list_in(cycle, listed) else first.citation
  fail Mistakes { all: [Mistake { citation, message }] }
}

// Finds a `make` or an addition that gives a step of the cycle which no recipe does.
fn list_in(cycle: [Size], links: [Link]) -> Citation? {
  var steps = Set<(Size, Size)>()
  for index, place in cycle { steps.add((place, cycle[(index + 1) % cycle.size])) }
  for link in links {
    if link.time() is none { _ = steps.swap_remove((link.to, link.from)) }
  }

  links.first_where(link => steps.has((link.to, link.from)))?.citation
}
