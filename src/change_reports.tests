// Whole reports, for the owner's examples of who pays more and who pays less.
import ./plan
import ./report

test "a household may pay less and more by turns" {
  rules = """
    title Who pays more and who pays less
    period month
    chart $1,500.00 to $6,500.00
    old schedule Now
      bracket from $0.00 copay $0
      bracket over $2,000.00 copay $120.00 per child
      bracket over $2,800.00 copay $300.00 per child
      cutoff over $3,600.00
    new schedule Proposed
      bracket from $0.00 copay $0
      bracket from $2,200.00 copay 7% of income
      cutoff over $4,400.00
      reduce by 40% of income over $3,200.00
    household Parent
      people 2
      children 1
      price $1,200.00
    """

  expect report.write(plan.read(rules), with_changes: true) == """
    Who pays more and who pays less
    Earnings from $1,500.00 to $6,500.00 a month

    Parent
    2 people, with 1 child in care at a full price of $1,200.00 a month

      Old: Now
        Loss range  Starts at  Regained at  Earlier best  Worst loss   Worst at
        1           $2,000.01    $2,120.00     $2,000.00     $119.99  $2,000.01
        2           $2,800.01    $2,980.00     $2,680.00     $179.99  $2,800.01
        3           $3,600.01    $4,500.00     $3,300.00     $899.99  $3,600.01

        Jump                    Closed dot   Open dot    Change
        Bracket over $2,000.00   $2,000.00  $1,880.00  -$120.00
        Bracket over $2,800.00   $2,680.00  $2,500.00  -$180.00
        Cutoff over $3,600.00    $3,300.00  $2,400.00  -$900.00

      New: Proposed
        Loss range  Starts at  Regained at  Earlier best  Worst loss   Worst at
        1           $2,200.00    $2,365.58     $2,199.99     $153.99  $2,200.00
        2           $4,400.01    $4,812.00     $3,612.00     $411.99  $4,400.01

        Jump                    Closed dot   Open dot    Change
        Bracket from $2,200.00   $2,046.00  $2,200.00  -$154.00
        Cutoff over $4,400.00    $3,612.00  $3,200.00  -$412.00

      Change from old to new, at all earnings
        Family pays       From    Through  Largest at  Old payment  New payment    Change
        less         $2,000.01  $2,199.99   $2,000.01      $120.00        $0.00  -$120.00
        more         $2,200.00  $2,800.00   $2,800.00      $120.00      $196.00   +$76.00
        less         $2,800.01  $3,361.68   $2,800.01      $300.00      $196.00  -$104.00
        more         $3,361.73  $3,600.00   $3,600.00      $300.00      $412.00  +$112.00
        less         $3,600.01  $4,400.00   $3,600.01    $1,200.00      $412.00  -$788.00

    """
}

test "the same amounts on the other side give ranges of one cent" {
  rules = """
    title The same amounts on the other side
    period month
    chart $0.00 to $2,500.00
    old schedule Now
      bracket from $0.00 copay $0
      bracket from $2,000.00 copay $100.00
      cutoff over $3,000.00
    new schedule Proposed
      bracket from $0.00 copay $0
      bracket over $2,000.00 copay $100.00
      cutoff from $3,000.00
    household Parent
      people 2
      children 1
      price $1,200.00
    """

  expect report.write(plan.read(rules), with_changes: true) == """
    The same amounts on the other side
    Earnings from $0.00 to $2,500.00 a month

    Parent
    2 people, with 1 child in care at a full price of $1,200.00 a month

      Old: Now
        Loss range  Starts at  Regained at  Earlier best  Worst loss   Worst at
        1           $2,000.00    $2,099.99     $1,999.99      $99.99  $2,000.00
        Past this chart, a raise from $3,000.00 to $3,000.01 loses money.

        Jump                    Closed dot   Open dot    Change
        Bracket from $2,000.00   $1,900.00  $2,000.00  -$100.00

      New: Proposed
        Loss range  Starts at  Regained at  Earlier best  Worst loss   Worst at
        1           $2,000.01    $2,100.00     $2,000.00      $99.99  $2,000.01
        Past this chart, a raise from $2,999.99 to $3,000.00 loses money.

        Jump                    Closed dot   Open dot    Change
        Bracket over $2,000.00   $2,000.00  $1,900.00  -$100.00

      Change from old to new, at all earnings
        Family pays       From    Through  Largest at  Old payment  New payment      Change
        less         $2,000.00  $2,000.00   $2,000.00      $100.00        $0.00    -$100.00
        more         $3,000.00  $3,000.00   $3,000.00      $100.00    $1,200.00  +$1,100.00

    """
}

test "rates that are nearly the same give one range, with no flicker" {
  rules = """
    title Rates that are nearly the same
    period year
    chart $0.00 to $90,000.00
    old schedule Now
      bracket from $0.00 copay 7% of income
    new schedule Proposed
      bracket from $0.00 copay 7.0001% of income
    household Parent
      people 2
      children 1
      price $14,000.00
    """

  expect report.write(plan.read(rules), with_changes: true) == """
    Rates that are nearly the same
    Earnings from $0.00 to $90,000.00 a year

    Parent
    2 people, with 1 child in care at a full price of $14,000.00 a year

      Old: Now
        No raise on this chart loses money.

      New: Proposed
        No raise on this chart loses money.

      Change from old to new, at all earnings
        Family pays        From      Through   Largest at  Old payment  New payment  Change
        more         $10,000.00  $199,999.85  $199,997.14   $13,999.80   $14,000.00  +$0.20

    """
}

test "changes below and past the chart are listed" {
  rules = """
    title Changes below and past the chart
    period month
    chart $2,000.00 to $3,000.00
    old schedule Now
      bracket from $0.00 copay $0
      bracket over $1,000.00 copay $50.00
    new schedule Proposed
      bracket from $0.00 copay $10.00
      bracket over $1,000.00 copay $50.00
      bracket over $4,000.00 copay $25.00
      bracket from $5,000.00 copay $50.01
    household Parent
      people 2
      children 1
      price $1,200.00
    """

  expect report.write(plan.read(rules), with_changes: true) == """
    Changes below and past the chart
    Earnings from $2,000.00 to $3,000.00 a month

    Parent
    2 people, with 1 child in care at a full price of $1,200.00 a month

      Old: Now
        No raise on this chart loses money.
        Before this chart, a raise from $1,000.00 to $1,000.01 loses money.

      New: Proposed
        No raise on this chart loses money.
        Before this chart, a raise from $1,000.00 to $1,000.01 loses money.
        Past this chart, a raise from $4,999.99 to $5,000.00 loses money.

      Change from old to new, at all earnings
        Family pays       From    Through  Largest at  Old payment  New payment   Change
        more             $0.00  $1,000.00       $0.00        $0.00       $10.00  +$10.00
        less         $4,000.01  $4,999.99   $4,000.01       $50.00       $25.00  -$25.00
        more         $5,000.00     no end   $5,000.00       $50.00       $50.01   +$0.01

    """
}

test "one range spans several brackets, and its tie goes to the lowest earnings" {
  rules = """
    title One range over several brackets
    period month
    chart $0.00 to $900.00
    old schedule Now
      bracket from $0.00 copay $0
      bracket over $1,000.00 copay $50.00
      bracket over $2,000.00 copay $100.00
      bracket over $3,000.00 copay $150.00
      cutoff over $4,000.00
    new schedule Proposed
      bracket from $0.00 copay $10.00
      bracket over $1,000.00 copay $90.00
      bracket over $2,000.00 copay $120.00
      bracket over $3,000.00 copay $190.00
      cutoff over $4,000.00
    household Parent
      people 2
      children 1
      price $1,200.00
    """

  expect report.write(plan.read(rules), with_changes: true) == """
    One range over several brackets
    Earnings from $0.00 to $900.00 a month

    Parent
    2 people, with 1 child in care at a full price of $1,200.00 a month

      Old: Now
        No raise on this chart loses money.
        Past this chart, a raise from $1,000.00 to $1,000.01 loses money.

      New: Proposed
        No raise on this chart loses money.
        Past this chart, a raise from $1,000.00 to $1,000.01 loses money.

      Change from old to new, at all earnings
        Family pays   From    Through  Largest at  Old payment  New payment   Change
        more         $0.00  $4,000.00   $1,000.01       $50.00       $90.00  +$40.00

    """
}

test "each household has its own changes, or none" {
  rules = """
    title Each household has its own changes
    period month
    chart $0.00 to $1,500.00
    old schedule Now
    for 2 people
      bracket from $0.00 copay $123.45
      bracket over $2,000.00 copay $1,300.00
    for 3 or more people
      bracket from $0.00 copay $100.00 per child
      cutoff over $5,000.00
    new schedule Proposed
      bracket from $0.00 copay 10% of price
      bracket over $2,000.00 copay $1,500.00
    household Parent
      people 2
      children 1
      price $1,234.55
    household Parent of two
      people 3
      children 2
      price $2,000.00
    """

  expect report.write(plan.read(rules), with_changes: true) == """
    Each household has its own changes
    Earnings from $0.00 to $1,500.00 a month

    Parent
    2 people, with 1 child in care at a full price of $1,234.55 a month

      Old: Now
        No raise on this chart loses money.
        Past this chart, a raise from $2,000.00 to $2,000.01 loses money.

      New: Proposed
        No raise on this chart loses money.
        Past this chart, a raise from $2,000.00 to $2,000.01 loses money.

      Change from old to new, at all earnings
        No payment changes, apart from rounding.

    Parent of two
    3 people, with 2 children in care at a full price of $2,000.00 a month

      Old: Now
        No raise on this chart loses money.
        Past this chart, a raise from $5,000.00 to $5,000.01 loses money.

      New: Proposed
        No raise on this chart loses money.
        Past this chart, a raise from $2,000.00 to $2,000.01 loses money.

      Change from old to new, at all earnings
        Family pays       From    Through  Largest at  Old payment  New payment      Change
        more         $2,000.01  $5,000.00   $2,000.01      $200.00    $1,500.00  +$1,300.00
        less         $5,000.01     no end   $5,000.01    $2,000.00    $1,500.00    -$500.00

    """
}

test "reductions are compared up to the price" {
  rules = """
    title Reductions that reach the price
    period month
    chart $0.00 to $2,500.00
    old schedule Now
      bracket from $0.00 copay $100.00
      reduce by 50% of income over $3,000.00
    new schedule Proposed
      bracket from $0.00 copay $100.00
      reduce by 25% of income over $2,500.00 up to $4,500.00
      reduce by 130% of income over $4,500.00
    household Parent
      people 2
      children 1
      price $1,200.00
    """

  expect report.write(plan.read(rules), with_changes: true) == """
    Reductions that reach the price
    Earnings from $0.00 to $2,500.00 a month

    Parent
    2 people, with 1 child in care at a full price of $1,200.00 a month

      Old: Now
        No raise on this chart loses money.

      New: Proposed
        No raise on this chart loses money.
        Past this chart, a raise from $4,500.01 to $4,500.02 loses money.

      Change from old to new, at all earnings
        Family pays       From    Through  Largest at  Old payment  New payment    Change
        more         $2,500.04  $3,499.96   $3,000.00      $100.00      $225.00  +$125.00
        less         $3,500.04  $4,812.48   $4,500.00      $850.00      $600.00  -$250.00
        more         $4,812.52  $5,199.98   $4,961.54    $1,080.77    $1,200.00  +$119.23

    """
}
