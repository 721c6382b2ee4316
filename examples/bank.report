Collision of CHG-101 + CHG-102 from 2027-01-16T23:00Z to 2027-01-17T01:00Z
  Endangered: ledger, payments, fraud, mobile-app
  Chains:
    mobile-app -> payments -> ledger -> db-a | db-b
    db-a -> san-a (stopped by CHG-101)
    db-b (stopped by CHG-102)
    fraud -> payments (see above)

Collision of CHG-201 + CHG-202 + CHG-203 from 2027-01-23T22:00Z to 2027-01-23T23:00Z
  Endangered: cards
  Chains:
    cards -> hsm-1 | hsm-2 | hsm-3
    hsm-1 (stopped by CHG-201)
    hsm-2 (stopped by CHG-202)
    hsm-3 (stopped by CHG-203)

Later slots to try:
  CHG-102 from 2027-01-17T02:30Z to 2027-01-17T04:30Z
  CHG-203 from 2027-01-23T23:00Z to 2027-01-24T01:00Z

Down under one change alone, and taken as planned:
  CHG-101 also takes down db-a

2 collisions among 6 changes and 12 services.
