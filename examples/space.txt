SPACE: deal D-41 for Dunn & Reyes (law), at least 2,000 sq ft, 2027-04-01 to 2032-03-31, signing 2027-02-01

1. CLEAR: suite 201, floor 2, 3,000 sq ft
2. CONDITIONAL: suite 402, floor 4, 2,200 sq ft
   Consents: Birch Software (birch-9)
   Offers: Birch Software (birch-7)
3. CONDITIONAL: suite 302, floor 3, 2,400 sq ft
   Offers: Acme Legal (acme-14), Birch Software (birch-7)
