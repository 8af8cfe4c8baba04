title Proposed fees for 2027
period month
chart $0 to $6,000

old schedule Current fees
  bracket from $0      copay $0
  bracket over $2,000  copay $20 + $100 per child
  cutoff over $3,600

new schedule Proposed fees
  bracket from $0      copay 7% of income
  reduce by 40% of income over $3,200
  cutoff from $4,400

household Parent with a toddler
  people 2
  children 1
  price $1,200
