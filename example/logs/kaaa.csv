station,airing,date,time,seconds,trailer,billed,replaces,audience
KAAA,K1,2027-03-08,20:40,30,final,2500.00,,
KAAA,K2,2027-03-08,20:50,30,final,400.00,,
KAAA,K3,2027-03-10,01:30,15,teaser,300.00,,
KAAA,K4,2027-03-10,14:00,30,teaser,400.00,,
KAAA,K5,2027-03-11,09:15,30,final,450.00,,
