Bills
Station    Billed   Payable  Disputed  Audience owed
KAAA     4,050.00  3,200.00    850.00         20,000
WBBB     4,000.00  2,600.00  1,400.00         20,000
Total    8,050.00  5,800.00  2,250.00         40,000

Credits to request
Station  Airing  Aired               Credit  Reason
KAAA     K2      2027-03-08 20:50    400.00  too soon after airing K1
KAAA     K4      2027-03-10 14:00    400.00  trailer "teaser" had expired
KAAA     K5      2027-03-11 09:15     50.00  fills anytime, but billed above the rate of 400.00
WBBB     W2      2027-03-11 12:10    400.00  makes up 30,000 of 50,000 viewers
WBBB     W4      2027-03-12 22:00  1,000.00  replacement wasn't before the opening

Replacement spots
Station  Airing  Order   Payable  Decision
WBBB     W2      news     600.00  makes up 30,000 of 50,000 viewers
WBBB     W3      news   1,000.00  makes up 50,000 of 50,000 viewers
WBBB     W4      news       0.00  replacement wasn't before the opening

Audience still owed before 2027-03-12 19:00
Station  Order    Spots aired  Made up    Owed
KAAA     anytime       1 of 2        0  20,000
WBBB     news          1 of 3   80,000  20,000
