station,order,first_day,last_day,from,to,seconds,trailers,spots,rate,audience
KAAA,anytime,2027-03-08,2027-03-11,06:00,06:00,30,,2,400.00,20000
KAAA,prime,2027-03-08,2027-03-08,20:00,23:00,30,final,1,2500.00,120000
KAAA,late,2027-03-09,2027-03-09,23:00,02:00,15,teaser,1,300.00,15000
WBBB,news,2027-03-08,2027-03-10,18:00,19:00,30,teaser|final,3,1000.00,50000
