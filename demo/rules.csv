id,priority,rate,origin,destination,customer,product,first_day,last_day,note
leaving-sp,10,12,SP,,,,,,unless a route has its own rate
within-sp,20,18,SP,SP,,,,,
sp-to-ba,20,7,SP,BA,,,,,
computers-2026,30,4,,,,8471,2026-01-01,2026-12-31,a one-year incentive
medicines,30,9.5,,,,3004,,,
hospitals,30,0,,,3,,,,customer type 3
exports,90,0,,EX,,,,,
