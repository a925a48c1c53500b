trailer,last_valid_day
teaser,2027-03-09
final,2027-03-12
