promotion,product,from,to,deal,locked
Holiday,Air 13,2027-11-22,2027-11-29,50 off,no
Holiday,Plus 14,2027-11-22,2027-11-29,10% off,no
Holiday,Pro 15,2027-11-22,2027-11-29,15% off,no
Black Friday,Pro 15,2027-11-26,2027-11-28,729.00,yes
Cyber Monday,Pro 15,2027-11-29,2027-11-29,629.00,yes
Flash,Slate 13,2027-11-26,2027-11-28,30% off,no
Members,Slate 13,2027-11-26,2027-11-28,689.00,no
