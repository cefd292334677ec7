CLEAR: deal D-41 for Dunn & Reyes (law), suite 302, 2027-04-01 to 2032-03-31, signing 2027-02-01

Already waived:
  Acme Legal: clause acme-12 on suite 302 (waiver W-1)
  Acme Legal: clause acme-14 on suite 302 (waiver W-2)
  Birch Software: clause birch-7 on suite 302 (waiver W-3)

Other suites that would be clear:
  201: floor 2, 3,000 sq ft
