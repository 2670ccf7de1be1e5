menu fries: free of milk, free of shellfish
menu rice bowl: vegan, free of gluten
menu soup: vegan
menu stock: vegan
