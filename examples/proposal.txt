# A made-up proposal. It trades a steep cutoff for a gradual reduction.
title Proposed childcare fees for 2027
period month
chart $1,500 to $6,500

old schedule Current fees
  for 2 people
    bracket from $0      copay $0
    bracket over $2,000  copay $120 per child
    bracket over $2,800  copay $300 per child
    cutoff over $3,600
  for 3 to 4 people
    bracket from $0      copay $0
    bracket over $2,500  copay $100 + $50 per child
    bracket over $3,600  copay $300 + $100 per child
    cutoff from $5,200

new schedule Proposed fees
  for 2 people
    bracket from $0      copay $0
    bracket from $2,200  copay 7% of income
    reduce by 40% of income over $3,200
    cutoff over $4,400
  for 3 to 4 people
    bracket from $0      copay $0
    bracket from $2,700  copay 7% of income
    reduce by 40% of income over $4,000
    # This overlaps the first reduction. Together they take more than a raise gives.
    reduce by 90% of income over $4,600 up to $5,200
    cutoff over $5,800

household Parent with a toddler
  people 2
  children 1
  price $1,200

household Two parents with an infant and a preschooler
  people 4
  children 2
  price $2,300
