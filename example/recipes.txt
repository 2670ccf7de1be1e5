recipe batter: flour
recipe tempura: shrimp, batter
recipe fries: potato, olive oil
recipe glaze: tamari or soy sauce, carrot
recipe rice bowl: rice, glaze
recipe stock: carrot
recipe soup: stock, potato

substitute for butter: olive oil
