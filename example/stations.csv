station,day_starts,spacing_minutes
KAAA,06:00,15
WBBB,05:00,30
