origin,destination,customer,product,date
SP,BA,1,8471.30.12,2026-12-31
SP,BA,1,8471.30.12,2027-01-01
SP,RJ,3,3004.90.99,2027-01-08
SP,EX,3,3004.90.99,2027-01-08
MG,RS,1,7318.15.00,2027-01-08
