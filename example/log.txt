equipment: fryer, stockpot

2027-01-07 08:00 clean fryer
2027-01-07 08:00 clean stockpot
2027-01-07 09:00 use stockpot: stock
2027-01-07 10:00 clean stockpot
2027-01-07 10:15 use stockpot: glaze
2027-01-07 11:30 use fryer: tempura
2027-01-07 11:45 use fryer: fries
