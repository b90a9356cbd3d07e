# Gives an example tariff the largest room, the longest stays and the highest rate.
s/"max_guests": 4/"max_guests": 12/
s/"max_adults": 3/"max_adults": 12/
s/"check_up_to_nights": 10/"check_up_to_nights": 30/
s/"sharing": 430/"sharing": 100000000/
