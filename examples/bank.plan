# A comma separates needs, and a bar separates the alternatives for one need.
service san-a
service san-b
service db-a needs san-a
service db-b needs san-b
service hsm-1
service hsm-2
service hsm-3
service ledger needs db-a | db-b
service payments needs ledger, fraud
service fraud needs payments
service mobile-app needs payments
service cards needs hsm-1 | hsm-2 | hsm-3

change CHG-101 from 2027-01-16T22:00Z to 2027-01-17T01:00Z stops san-a
change CHG-102 from 2027-01-16T23:00Z to 2027-01-17T01:00Z stops db-b
change CHG-103 from 2027-01-17T01:00Z to 2027-01-17T02:30Z stops db-a

change CHG-201 from 2027-01-23T20:00Z to 2027-01-23T23:00Z stops hsm-1
change CHG-202 from 2027-01-23T21:00Z to 2027-01-24T00:00Z stops hsm-2
change CHG-203 from 2027-01-23T23:00+01:00 to 2027-01-24T01:00+01:00 stops hsm-3
