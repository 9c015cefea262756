slip,date,type,from,to,kind,count,price
B1,2026-03-09,buyout,Snel,Roos,bucket,15,1.50
