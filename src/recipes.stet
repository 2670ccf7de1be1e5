// Turns recipes, batches and substitutes into links.
import graph
import ./citations { Citation }
import ./foods { is_in_list }
import ./network { Link, Minute }
import ./places { Places }
import ./records { Ingredient, Mistake, Name, Record, Statement }

// The statement has the food `from` as an ingredient of `to`, after an `or` in it, or as a
// kitchen-wide substitute for it.
pub spec fn goes_into(statement: Statement, from: Text, to: Text) -> Bool {
  match statement {
    :recipe(name, ingredients) => name.key == to and is_in_list(ingredients, from)
    :substitute(name, substitutes) => name.key == to
      and any other in substitutes { other.key == from }
    else => false
  }
}

pub spec fn joins(link: Link, places: Places, from: Text, to: Text) -> Bool {
  places.by_key.get(from) == link.from and places.by_key.get(to) == link.to
}

// The link cites this record, and is of the kind that the record gives.
pub spec fn is_link_of(link: Link, places: Places, cookbook: Cookbook, record: Record) -> Bool {
  link.citation == record.citation and match record.statement {
    :recipe(name, ingredients) => any each in ingredients {
      is_ingredient_link(link, places, each, name, none)
    }
    :make(at, name, list) => any each in cookbook.ingredients(name, list) {
      is_ingredient_link(link, places, each, name, at)
    }
    :substitute(name, substitutes) => link.passage is :substitute
      and any other in substitutes { joins(link, places, other.key, name.key) }
    else => false
  }
}

pub spec fn is_ingredient_link(
  link: Link,
  places: Places,
  ingredient: Ingredient,
  recipe: Name,
  made: Minute?,
) -> Bool {
  match link.passage {
    :ingredient(at) => at == made and joins(link, places, ingredient.name.key, recipe.key)
    :alternative(original, at) => at == made
      and places.by_key.get(ingredient.name.key) == original
      and any other in ingredient.alternatives { joins(link, places, other.key, recipe.key) }
    else => false
  }
}

// Every ingredient and every substitute in this record has a link, which holds at all times.
pub spec fn is_linked(record: Record, places: Places, links: [Link]) -> Bool {
  every from: Text {
    every to: Text {
      if goes_into(record.statement, from, to) {
        any link in links { joins(link, places, from, to) and link.time() is none }
      }
    }
  }
}

// The ingredients of each `recipe` line, by its food's key.
pub type Cookbook { recipes: Map<Text, List<Ingredient>> }

pub fn Cookbook.new(records: [Record]) -> Cookbook {
  var recipes = Map<Text, List<Ingredient>>()
  for record in records {
    if record.statement is :recipe(name, ingredients) { recipes[name.key] = ingredients }
  }

  Cookbook { recipes }
}

// A batch's own list replaces the recipe.
pub fn Cookbook.ingredients(self, food: Name, list: List<Ingredient>?) -> [Ingredient] {
  if list is some(own) { return own }
  @recipes.get(food.key) else panic("every food that's made has a recipe")
}

// The recipes' links come first, so that a search prefers them. With the latest batch first, it
// needn't come back to an ingredient for a later deadline.
pub fn food_links(records: [Record], places: Places, cookbook: Cookbook) -> List<Link> {
  claim every record in records { is_linked(record, places, result) }
  claim every link: Link {
    result.has(link) == any record in records { is_link_of(link, places, cookbook, record) }
  }

  records.flat_map(record => recipe_links(record, places))
    + records
      .flat_map(record => batch_links(record, places, cookbook))
      .sorted_by(link => -(link.time() else panic("a batch has a time")))
    + records.flat_map(record => substitute_links(record, places))
}

fn recipe_links(record: Record, places: Places) -> List<Link> {
  claim if record.statement is :recipe(_, _) { is_linked(record, places, result) }
  claim every link: Link {
    every cookbook: Cookbook {
      result.has(link)
        == (record.statement is :recipe(_, _) and is_link_of(link, places, cookbook, record))
    }
  }

  :recipe(name, ingredients) = record.statement else return []
  ingredients.flat_map(each => ingredient_links(each, name, none, record.citation, places))
}

fn batch_links(record: Record, places: Places, cookbook: Cookbook) -> List<Link> {
  :make(at, name, list) = record.statement else return []
  cookbook.ingredients(name, list)
    .flat_map(each => ingredient_links(each, name, at, record.citation, places))
}

fn ingredient_links(
  ingredient: Ingredient,
  recipe: Name,
  made: Minute?,
  citation: Citation,
  places: Places,
) -> List<Link> {
  claim any link in result {
    joins(link, places, ingredient.name.key, recipe.key) and link.time() == made
  }

  claim every other in ingredient.alternatives {
    any link in result {
      joins(link, places, other.key, recipe.key) and link.time() == made
    }
  }

  claim every link: Link {
    result.has(link)
      == (link.citation == citation and is_ingredient_link(link, places, ingredient, recipe, made))
  }

  original = places.of(ingredient.name)
  to = places.of(recipe)
  [Link { from: original, to, passage: :ingredient(made), citation }]
    + ingredient.alternatives.map(other => Link {
      from: places.of(other),
      to,
      passage: :alternative(original, made),
      citation,
    })
}

fn substitute_links(record: Record, places: Places) -> List<Link> {
  claim if record.statement is :substitute(_, _) { is_linked(record, places, result) }
  claim every link: Link {
    every cookbook: Cookbook {
      result.has(link)
        == (record.statement is :substitute(_, _) and is_link_of(link, places, cookbook, record))
    }
  }

  :substitute(name, substitutes) = record.statement else return []
  to = places.of(name)
  substitutes.map(other => Link {
    from: places.of(other),
    to,
    passage: :substitute,
    citation: record.citation,
  })
}

// A food that's made from itself hides what its first batch was made from.
pub fn circular_recipe(links: [Link], places: Places) -> Mistake? {
  listed = links.filter(link => link.passage is :ingredient(_) | :alternative(_, _))
  edges = listed.map(link => (link.to, link.from))
  :cycle(cycle) = graph.dependency_order(places.by_key.values(), edges) else return none
  first = places.all[cycle[0]]
  names = cycle.map(place => places.all[place].name).join(" uses ")
  message = "{names} uses {first.name}: record an earlier batch under a name of its own"
  Mistake { citation: list_in(cycle, listed) else first.citation, message }
}

// Finds a `make` line that gives a step of the cycle which no recipe does.
fn list_in(cycle: [Size], links: [Link]) -> Citation? {
  var steps = Set<(Size, Size)>()
  for index, place in cycle { steps.add((place, cycle[(index + 1) % cycle.size])) }
  for link in links {
    if link.time() is none { _ = steps.swap_remove((link.to, link.from)) }
  }

  links.first_where(link => steps.has((link.to, link.from)))?.citation
}
