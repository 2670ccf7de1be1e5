# What this kitchen tracks. Every declaration is read as an answer about all of these.
allergens: milk, egg, soy, sesame, fish, shellfish, meat, gluten, wheat, barley
group gluten: wheat, barley
diets: vegan
diet vegan: free of milk, egg, fish, shellfish, meat

product shrimp: contains shellfish
product flour: contains wheat; may contain soy
product soy sauce: contains soy, wheat
product tamari: contains soy
product butter: contains milk
product olive oil: contains nothing
product potato: contains nothing
product carrot: contains nothing
product rice: contains nothing; may contain sesame
product bouillon: no declaration
