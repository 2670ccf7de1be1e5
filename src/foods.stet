// Works out which names are foods that the kitchen uses. A kitchen-wide substitute for any other
// name is a mistake: if that name were misspelled, the real food would miss its substitutes.
import graph
import ./records { Record, Statement }

// Returns the keys of the products, recipes, ingredients and dishes, along with their kitchen-wide
// substitutes at any remove. So `substitute for` lines can't vouch for themselves or each other.
pub fn in_use(records: [Record]) -> Set<Text> {
  var substitutes = Map<Text, List<Text>>()
  for record in records {
    :substitute(original, names) = record.statement else continue
    substitutes.get_or_insert(original.key, []).append(names.map(name => name.key))
  }

  named = records.flat_map(record => named_by(record.statement))
  graph.reachable(named, key => substitutes.get(key) else [])
}

fn named_by(statement: Statement) -> List<Text> {
  match statement {
    :product(name, _) | :menu(name, _) => [name.key]
    :recipe(name, ingredients) => [name.key]
      + ingredients.flat_map(each => [each.name.key] + each.alternatives.map(other => other.key))
    :allergens(_) | :group(_, _) | :diet(_, _) | :equipment(_) => []
    :substitute(_, _) | :use(_, _, _) | :clean(_, _) => []
  }
}
