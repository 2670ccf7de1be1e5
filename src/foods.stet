// Works out which names are foods that the kitchen uses. references.stet refuses any other.
import graph
import ./records { Ingredient, Name, Record, Statement }

part proofs/foods

// The list has this key as an ingredient, or after an `or`.
pub spec fn is_in_list(ingredients: [Ingredient], key: Text) -> Bool {
  any each in ingredients {
    each.name.key == key or any other in each.alternatives { other.key == key }
  }
}

// The statement has this key as a product, a recipe, an ingredient or a dish.
pub spec fn names_food(statement: Statement, key: Text) -> Bool {
  match statement {
    :product(name, _) | :menu(name, _) => name.key == key
    :recipe(name, ingredients) => name.key == key or is_in_list(ingredients, key)
    :intake(intake) => intake.list is some(ingredients) and is_in_list(ingredients, key)
    else => false
  }
}

// A `substitute for` line lets the food `key` stand in for `original`.
pub spec fn may_replace(records: [Record], key: Text, original: Text) -> Bool {
  any record in records {
    record.statement is :substitute(name, substitutes)
      and name.key == original
      and any substitute in substitutes { substitute.key == key }
  }
}

// Nothing ties these keys to the kitchen. At most, they're substitutes for each other.
pub spec fn are_stray(records: [Record], keys: Set<Text>) -> Bool {
  every key in keys {
    (every record in records { not names_food(record.statement, key) }) and every original: Text {
      if may_replace(records, key, original) { keys.has(original) }
    }
  }
}

// Returns the keys of the products, recipes, ingredients and dishes, along with their kitchen-wide
// substitutes at any remove. So `substitute for` lines can't vouch for themselves or each other.
pub fn in_use(records: [Record]) -> Set<Text> {
  claim every keys: Set<Text> {
    if are_stray(records, keys) {
      every key in result { not keys.has(key) }
    }
  }

  claim every key: Text {
    every record in records {
      if names_food(record.statement, key) { result.has(key) }
    }
  }

  claim every original in result {
    every key: Text {
      if may_replace(records, key, original) { result.has(key) }
    }
  }

  substitutes = substitutes_by_food(records)
  named = records.flat_map(record => named_by(record.statement).map(name => name.key))
  used = graph.reachable(named, key => substitutes.get(key) else [])
  prove every keys: Set<Text> {
    if are_stray(records, keys) {
      every key in used.keys() { not keys.has(key) }
    }
  } by {
    none_is_stray(records, keys, used.keys(), used.keys().size)
  }

  used
}

fn substitutes_by_food(records: [Record]) -> Map<Text, List<Text>> {
  claim every original: Text {
    every key: Text {
      may_replace(records, key, original) == (result.get(original) is some(keys) and keys.has(key))
    }
  }

  var substitutes = Map<Text, List<Text>>()
  for done, record in records {
    invariant every original: Text {
      every key: Text {
        may_replace(records[..done], key, original)
          == (substitutes.get(original) is some(keys) and keys.has(key))
      }
    }

    :substitute(food, names) = record.statement else continue
    substitutes.get_or_insert(food.key, []).append(names.map(name => name.key))
  }

  substitutes
}

pub fn named_by(statement: Statement) -> List<Name> {
  claim every key: Text {
    (any name in result { name.key == key }) == names_food(statement, key)
  }

  match statement {
    :product(name, _) | :menu(name, _) => [name]
    :recipe(name, ingredients) => [name] + names_in(ingredients)
    :intake(intake) => if intake.list is some(ingredients) { names_in(ingredients) } else { [] }
    :allergens(_) | :group(_, _) | :diets(_) | :diet(_, _) | :equipment(_) => []
    :substitute(_, _) | :use(_, _, _) | :clean(_, _) | :discard(_, _) | :no_equipment_used => []
  }
}

pub fn names_in(ingredients: [Ingredient]) -> List<Name> {
  ingredients.flat_map(each => [each.name] + each.alternatives)
}
