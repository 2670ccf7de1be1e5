// Turns recipes and substitutes into links.
import graph
import ./citations { Citation }
import ./network { Link }
import ./places { Places }
import ./records { Ingredient, Mistake, Name, Record, Statement }

// The statement has the food `from` as an ingredient of `to`, after an `or` in it, or as a
// kitchen-wide substitute for it.
pub spec fn goes_into(statement: Statement, from: Text, to: Text) -> Bool {
  match statement {
    :recipe(name, ingredients) => name.key == to and any each in ingredients {
      each.name.key == from or any other in each.alternatives { other.key == from }
    }
    :substitute(name, substitutes) => name.key == to
      and any other in substitutes { other.key == from }
    else => false
  }
}

pub spec fn joins(link: Link, places: Places, from: Text, to: Text) -> Bool {
  places.by_key.get(from) == link.from and places.by_key.get(to) == link.to
}

// The link cites this record, and is of the kind that the record gives.
pub spec fn is_link_of(link: Link, places: Places, record: Record) -> Bool {
  link.citation == record.citation and match record.statement {
    :recipe(name, ingredients) => any each in ingredients {
      is_ingredient_link(link, places, each, name)
    }
    :substitute(name, substitutes) => link.passage is :substitute
      and any other in substitutes { joins(link, places, other.key, name.key) }
    else => false
  }
}

pub spec fn is_ingredient_link(
  link: Link,
  places: Places,
  ingredient: Ingredient,
  recipe: Name,
) -> Bool {
  match link.passage {
    :ingredient => joins(link, places, ingredient.name.key, recipe.key)
    :alternative(original) => places.by_key.get(ingredient.name.key) == original
      and any other in ingredient.alternatives { joins(link, places, other.key, recipe.key) }
    else => false
  }
}

// Every ingredient and every substitute in this record has a link, which holds at all times.
pub spec fn is_linked(record: Record, places: Places, links: [Link]) -> Bool {
  every from: Text {
    every to: Text {
      if goes_into(record.statement, from, to) {
        any link in links { joins(link, places, from, to) and link.time() is none }
      }
    }
  }
}

// The ingredients of each `recipe` line, by its food's key.
pub type Cookbook { recipes: Map<Text, List<Ingredient>> }

pub fn Cookbook.new(records: [Record]) -> Cookbook {
  var recipes = Map<Text, List<Ingredient>>()
  for record in records {
    if record.statement is :recipe(name, ingredients) { recipes[name.key] = ingredients }
  }

  Cookbook { recipes }
}

// A batch's own list replaces the recipe.
pub fn Cookbook.ingredients(self, food: Name, list: List<Ingredient>?) -> [Ingredient] {
  if list is some(own) { return own }
  @recipes.get(food.key) else panic("every food that's made has a recipe")
}

// The recipes' links come first, so that a search prefers them.
pub fn food_links(records: [Record], places: Places) -> List<Link> {
  claim every record in records { is_linked(record, places, result) }
  claim every link: Link {
    result.has(link) == any record in records { is_link_of(link, places, record) }
  }

  records.flat_map(record => recipe_links(record, places))
    + records.flat_map(record => substitute_links(record, places))
}

fn recipe_links(record: Record, places: Places) -> List<Link> {
  claim if record.statement is :recipe(_, _) { is_linked(record, places, result) }
  claim every link: Link {
    result.has(link) == (record.statement is :recipe(_, _) and is_link_of(link, places, record))
  }

  :recipe(name, ingredients) = record.statement else return []
  ingredients.flat_map(each => ingredient_links(each, name, record.citation, places))
}

fn ingredient_links(
  ingredient: Ingredient,
  recipe: Name,
  citation: Citation,
  places: Places,
) -> List<Link> {
  claim any link in result {
    joins(link, places, ingredient.name.key, recipe.key) and link.time() is none
  }

  claim every other in ingredient.alternatives {
    any link in result {
      joins(link, places, other.key, recipe.key) and link.time() is none
    }
  }

  claim every link: Link {
    result.has(link)
      == (link.citation == citation and is_ingredient_link(link, places, ingredient, recipe))
  }

  original = places.of(ingredient.name)
  to = places.of(recipe)
  [Link { from: original, to, passage: :ingredient, citation }]
    + ingredient.alternatives.map(other => Link {
      from: places.of(other),
      to,
      passage: :alternative(original),
      citation,
    })
}

fn substitute_links(record: Record, places: Places) -> List<Link> {
  claim if record.statement is :substitute(_, _) { is_linked(record, places, result) }
  claim every link: Link {
    result.has(link) == (record.statement is :substitute(_, _) and is_link_of(link, places, record))
  }

  :substitute(name, substitutes) = record.statement else return []
  to = places.of(name)
  substitutes.map(other => Link {
    from: places.of(other),
    to,
    passage: :substitute,
    citation: record.citation,
  })
}

// A recipe that's made from itself hides what its first batch was made from.
pub fn circular_recipe(links: [Link], places: Places) -> Mistake? {
  edges = links
    .filter(link => link.passage is :ingredient | :alternative(_))
    .map(link => (link.to, link.from))
  :cycle(cycle) = graph.dependency_order(places.by_key.values(), edges) else return none
  first = places.all[cycle[0]]
  names = cycle.map(place => places.all[place].name).join(" uses ")
  message = "{names} uses {first.name}: record an earlier batch under a name of its own"
  Mistake { citation: first.citation, message }
}
