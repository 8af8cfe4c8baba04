// Whole reports, for the owner's examples of a minimum fee.
import ./plan
import ./report

test "a minimum applies in a bracket whose copay is $0" {
  rules = """
    title A minimum in the free bracket
    period month
    chart $0.00 to $4,500.00
    old schedule Now
      bracket from $0.00 copay $0
      bracket over $2,000.00 copay $120.00
      cutoff over $3,000.00
    new schedule Proposed
      minimum fee $25
      bracket from $0.00 copay $0
      bracket over $2,000.00 copay $120.00
      cutoff over $3,000.00
    household Parent
      people 2
      children 1
      price $1,200.00
    """

  expect report.write(plan.read(rules)) == """
    A minimum in the free bracket
    Earnings from $0.00 to $4,500.00 a month

    Parent
    2 people, with 1 child in care at a full price of $1,200.00 a month

      Old: Now
        Loss range  Starts at  Regained at  Earlier best  Worst loss   Worst at
        1           $2,000.01    $2,120.00     $2,000.00     $119.99  $2,000.01
        2           $3,000.01    $4,080.00     $2,880.00   $1,079.99  $3,000.01

        Jump                    Closed dot   Open dot      Change
        Bracket over $2,000.00   $2,000.00  $1,880.00    -$120.00
        Cutoff over $3,000.00    $2,880.00  $1,800.00  -$1,080.00

      New: Proposed
        Loss range  Starts at  Regained at  Earlier best  Worst loss   Worst at
        1           $2,000.01    $2,095.00     $1,975.00      $94.99  $2,000.01
        2           $3,000.01    $4,080.00     $2,880.00   $1,079.99  $3,000.01

        Jump                    Closed dot   Open dot      Change
        Bracket over $2,000.00   $1,975.00  $1,880.00     -$95.00
        Cutoff over $3,000.00    $2,880.00  $1,800.00  -$1,080.00

    """
}

test "steps that are under the minimum vanish" {
  rules = """
    title Small steps vanish
    period month
    chart $0.00 to $2,500.00
    old schedule Now
      bracket from $0.00 copay $0
      bracket from $1,000.00 copay $10.00
      bracket over $1,500.00 copay $25.00
      bracket from $2,000.00 copay $60.00
    new schedule Proposed
      bracket from $0.00 copay $0
      bracket from $1,000.00 copay $10.00
      bracket over $1,500.00 copay $25.00
      bracket from $2,000.00 copay $60.00
      minimum fee $25.00
    household Parent
      people 2
      children 1
      price $1,200.00
    """

  expect report.write(plan.read(rules), with_changes: true) == """
    Small steps vanish
    Earnings from $0.00 to $2,500.00 a month

    Parent
    2 people, with 1 child in care at a full price of $1,200.00 a month

      Old: Now
        Loss range  Starts at  Regained at  Earlier best  Worst loss   Worst at
        1           $1,000.00    $1,009.99       $999.99       $9.99  $1,000.00
        2           $1,500.01    $1,515.00     $1,490.00      $14.99  $1,500.01
        3           $2,000.00    $2,034.99     $1,974.99      $34.99  $2,000.00

        Jump                    Closed dot   Open dot   Change
        Bracket from $1,000.00     $990.00  $1,000.00  -$10.00
        Bracket over $1,500.00   $1,490.00  $1,475.00  -$15.00
        Bracket from $2,000.00   $1,940.00  $1,975.00  -$35.00

      New: Proposed
        Loss range  Starts at  Regained at  Earlier best  Worst loss   Worst at
        1           $2,000.00    $2,034.99     $1,974.99      $34.99  $2,000.00

        Jump                    Closed dot   Open dot   Change
        Bracket from $2,000.00   $1,940.00  $1,975.00  -$35.00

      Change from old to new, at all earnings
        Family pays   From    Through  Largest at  Old payment  New payment   Change
        more         $0.00  $1,500.00       $0.00        $0.00       $25.00  +$25.00

    """
}

test "a family pays more until its share of income nears the minimum" {
  rules = """
    title A share of income passes the minimum
    period month
    chart $0.00 to $2,000.00
    old schedule Now
      bracket from $0.00 copay 7% of income
    new schedule Proposed
      bracket from $0.00 copay 7% of income
      minimum fee $50.00
    household Parent
      people 2
      children 1
      price $1,200.00
    """

  expect report.write(plan.read(rules), with_changes: true) == """
    A share of income passes the minimum
    Earnings from $0.00 to $2,000.00 a month

    Parent
    2 people, with 1 child in care at a full price of $1,200.00 a month

      Old: Now
        No raise on this chart loses money.

      New: Proposed
        No raise on this chart loses money.

      Change from old to new, at all earnings
        Family pays   From  Through  Largest at  Old payment  New payment   Change
        more         $0.00  $714.14       $0.00        $0.00       $50.00  +$50.00

    """
}

test "a reduction that starts under the minimum loses money later" {
  rules = """
    title A reduction starts under the minimum
    period month
    chart $0.00 to $2,000.00
    old schedule Now
      bracket from $0.00 copay $10.00
      reduce by 200% of income over $1,000.00 up to $1,200.00
    new schedule Proposed
      bracket from $0.00 copay $10.00
      reduce by 200% of income over $1,000.00 up to $1,200.00
      minimum fee $40.00
    household Parent
      people 2
      children 1
      price $1,200.00
    """

  expect report.write(plan.read(rules), with_changes: true) == """
    A reduction starts under the minimum
    Earnings from $0.00 to $2,000.00 a month

    Parent
    2 people, with 1 child in care at a full price of $1,200.00 a month

      Old: Now
        Loss range  Starts at  Regained at  Earlier best  Worst loss   Worst at
        1           $1,000.01    $1,400.00       $990.00     $200.00  $1,200.00

      New: Proposed
        Loss range  Starts at  Regained at  Earlier best  Worst loss   Worst at
        1           $1,015.01    $1,385.00       $975.00     $185.00  $1,200.00

      Change from old to new, at all earnings
        Family pays   From    Through  Largest at  Old payment  New payment   Change
        more         $0.00  $1,014.99       $0.00       $10.00       $40.00  +$30.00

    """
}

test "each size of household has its own minimum, or none" {
  rules = """
    title Minimums by size
    period month
    chart $0.00 to $2,000.00
    old schedule Now
      bracket from $0.00 copay $0
      bracket over $1,500.00 copay $20.00 per child
      minimum fee $15.00
    new schedule Proposed
    for 2 people
      bracket from $0.00 copay $0
      bracket over $1,500.00 copay $20.00 per child
    for 3 or more people
      bracket from $0.00 copay $0
      bracket over $1,500.00 copay $20.00 per child
      minimum fee $30.00
    household Parent
      people 2
      children 1
      price $1,200.00
    household Two parents
      people 4
      children 2
      price $2,300.00
    """

  expect report.write(plan.read(rules), with_changes: true) == """
    Minimums by size
    Earnings from $0.00 to $2,000.00 a month

    Parent
    2 people, with 1 child in care at a full price of $1,200.00 a month

      Old: Now
        Loss range  Starts at  Regained at  Earlier best  Worst loss   Worst at
        1           $1,500.01    $1,505.00     $1,485.00       $4.99  $1,500.01

        Jump                    Closed dot   Open dot  Change
        Bracket over $1,500.00   $1,485.00  $1,480.00  -$5.00

      New: Proposed
        Loss range  Starts at  Regained at  Earlier best  Worst loss   Worst at
        1           $1,500.01    $1,520.00     $1,500.00      $19.99  $1,500.01

        Jump                    Closed dot   Open dot   Change
        Bracket over $1,500.00   $1,500.00  $1,480.00  -$20.00

      Change from old to new, at all earnings
        Family pays   From    Through  Largest at  Old payment  New payment   Change
        less         $0.00  $1,500.00       $0.00       $15.00        $0.00  -$15.00

    Two parents
    4 people, with 2 children in care at a full price of $2,300.00 a month

      Old: Now
        Loss range  Starts at  Regained at  Earlier best  Worst loss   Worst at
        1           $1,500.01    $1,525.00     $1,485.00      $24.99  $1,500.01

        Jump                    Closed dot   Open dot   Change
        Bracket over $1,500.00   $1,485.00  $1,460.00  -$25.00

      New: Proposed
        Loss range  Starts at  Regained at  Earlier best  Worst loss   Worst at
        1           $1,500.01    $1,510.00     $1,470.00       $9.99  $1,500.01

        Jump                    Closed dot   Open dot   Change
        Bracket over $1,500.00   $1,470.00  $1,460.00  -$10.00

      Change from old to new, at all earnings
        Family pays   From    Through  Largest at  Old payment  New payment   Change
        more         $0.00  $1,500.00       $0.00       $15.00       $30.00  +$15.00

    """
}

test "the warning skips a step that's under the minimum" {
  rules = """
    title A step past the chart vanishes
    period month
    chart $0.00 to $1,000.00
    old schedule Now
      bracket from $0.00 copay $0
      bracket over $1,500.00 copay $20.00
      cutoff from $3,000.00
    new schedule Proposed
      bracket from $0.00 copay $0
      bracket over $1,500.00 copay $20.00
      cutoff from $3,000.00
      minimum fee $20.00
    household Parent
      people 2
      children 1
      price $1,200.00
    """

  expect report.write(plan.read(rules)) == """
    A step past the chart vanishes
    Earnings from $0.00 to $1,000.00 a month

    Parent
    2 people, with 1 child in care at a full price of $1,200.00 a month

      Old: Now
        No raise on this chart loses money.
        Past this chart, a raise from $1,500.00 to $1,500.01 loses money.

      New: Proposed
        No raise on this chart loses money.
        Past this chart, a raise from $2,999.99 to $3,000.00 loses money.

    """
}
