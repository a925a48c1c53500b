station,airing,date,time,seconds,trailer,billed,replaces,audience
WBBB,W1,2027-03-08,18:20,30,teaser,1000.00,,
WBBB,W2,2027-03-11,12:10,30,final,1000.00,news,30000
WBBB,W3,2027-03-11,21:05,30,final,1000.00,news,64000
WBBB,W4,2027-03-12,22:00,30,final,1000.00,news,70000
