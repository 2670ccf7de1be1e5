equipment: fryer, stockpot

# Yesterday's stock had ingredients of its own. It was thrown out, but the soup was kept.
2027-01-06 08:00 clean stockpot
2027-01-06 09:00 make stock: carrot, bouillon, butter
2027-01-06 09:00 use stockpot: stock
2027-01-06 15:00 make soup
2027-01-06 22:00 discard stock

2027-01-07 08:00 clean fryer
2027-01-07 08:00 clean stockpot
2027-01-07 09:00 make stock
2027-01-07 09:00 use stockpot: stock
2027-01-07 10:00 clean stockpot
2027-01-07 10:15 use stockpot: glaze
2027-01-07 11:30 use fryer: tempura
2027-01-07 11:45 use fryer: fries
