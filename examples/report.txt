CONDITIONAL: deal D-41 for Dunn & Reyes (law), suite 302, 2027-04-01 to 2032-03-31, signing 2027-02-01

Offers to make first, in this order:
  1. Acme Legal: right of first refusal on suite 302 (clause acme-14, in force 2029-01-01 to 2034-12-31)
     granted 2019-11-01
  2. Birch Software: right of first offer on suite 302 (clause birch-7, in force 2022-03-01 to 2032-05-31)
     granted 2022-03-01

Already waived:
  Acme Legal: clause acme-12 on suite 302 (waiver W-1)

Other suites that would be clear:
  201: floor 2, 3,000 sq ft
