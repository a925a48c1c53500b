Progress as of 2027-03-10
Station  Logged through     Owed  To come   Missed   Behind
KAAA     2027-03-10       40,000   40,000        0   30,000
WBBB     2027-03-10      100,000        0  100,000  100,000
Total                    140,000   40,000  100,000  130,000

Replacements to ask for
Station  Order   Missed  Spots  Seconds  Trailer  Air before
WBBB     news   100,000      2       30  final    2027-03-12 19:00
