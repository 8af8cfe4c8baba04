// Whole reports, for the owner's examples of indents and of warnings about a loss off the chart.
import ./plan

test "a chart that ends at the cutoff, or below it, gets a warning" {
  rules = """
    title A chart that ends at the cutoff
    period month
    chart $0.00 to $3,000.00
    old schedule Now
      bracket from $0.00 copay 7% of income
      cutoff over $3,000.00
    new schedule Proposed
      bracket from $0.00 copay 5% of income
      cutoff from $3,200.00
    household Parent
      people 2
      children 1
      price $1,200.00
    """

  expect write(plan.read(rules)) == """
    A chart that ends at the cutoff
    Earnings from $0.00 to $3,000.00 a month

    Parent
    2 people, with 1 child in care at a full price of $1,200.00 a month

      Old: Now
        No raise on this chart loses money.
        Past this chart, a raise from $3,000.00 to $3,000.01 loses money.

        Jump                   Closed dot   Open dot    Change
        Cutoff over $3,000.00   $2,790.00  $1,800.00  -$990.00

      New: Proposed
        No raise on this chart loses money.
        Past this chart, a raise from $3,199.99 to $3,200.00 loses money.

    """
}

test "a range that runs off the chart gets a warning only for a further drop" {
  rules = """
    title Ranges that run off the chart
    period month
    chart $0.00 to $3,000.00
    old schedule Now
      bracket from $0.00 copay $100.00
      cutoff from $3,000.00
    new schedule Proposed
      bracket from $0.00 copay $0
      bracket over $2,900.00 copay $300.00
      cutoff over $3,100.00
    household Parent
      people 2
      children 1
      price $1,200.00
    """

  expect write(plan.read(rules)) == """
    Ranges that run off the chart
    Earnings from $0.00 to $3,000.00 a month

    Parent
    2 people, with 1 child in care at a full price of $1,200.00 a month

      Old: Now
        Loss range  Starts at    Regained at  Earlier best          Worst loss   Worst at
        1           $3,000.00  off the chart     $2,899.99  at least $1,099.99  $3,000.00

        Jump                   Closed dot   Open dot      Change
        Cutoff from $3,000.00   $1,800.00  $2,900.00  -$1,100.00

      New: Proposed
        Loss range  Starts at    Regained at  Earlier best        Worst loss   Worst at
        1           $2,900.01  off the chart     $2,900.00  at least $299.99  $2,900.01
        Past this chart, a raise from $3,100.00 to $3,100.01 loses money.

        Jump                    Closed dot   Open dot    Change
        Bracket over $2,900.00   $2,900.00  $2,600.00  -$300.00

    """
}

test "a threshold that costs nothing gets no warning" {
  rules = """
    title Thresholds that cost nothing
    period month
    chart $0.00 to $3,000.00
    old schedule Now
      bracket from $0.00 copay $100.00
      bracket over $3,500.00 copay $50.00
    new schedule Proposed
      bracket from $0.00 copay $100.00
      bracket over $3,500.00 copay $100.00
      bracket from $4,000.00 copay $150.00
      cutoff over $5,000.00
    household Parent
      people 2
      children 1
      price $1,200.00
    """

  expect write(plan.read(rules)) == """
    Thresholds that cost nothing
    Earnings from $0.00 to $3,000.00 a month

    Parent
    2 people, with 1 child in care at a full price of $1,200.00 a month

      Old: Now
        No raise on this chart loses money.

      New: Proposed
        No raise on this chart loses money.
        Past this chart, a raise from $3,999.99 to $4,000.00 loses money.

    """
}

test "reductions get a warning only if they take more than a raise gives" {
  rules = """
    title Reductions past the chart
    period month
    chart $0.00 to $3,000.00
    old schedule Now
      bracket from $0.00 copay $0
      cutoff over $6,000.00
      reduce by 100% of income over $4,000.00
    new schedule Proposed
      bracket from $0.00 copay $0
      reduce by 130% of income over $4,000.00
    household Parent
      people 2
      children 1
      price $1,200.00
    """

  expect write(plan.read(rules)) == """
    Reductions past the chart
    Earnings from $0.00 to $3,000.00 a month

    Parent
    2 people, with 1 child in care at a full price of $1,200.00 a month

      Old: Now
        No raise on this chart loses money.

      New: Proposed
        No raise on this chart loses money.
        Past this chart, a raise from $4,000.01 to $4,000.02 loses money.

    """
}

test "a step of two cents gets a warning, and a step of one doesn't" {
  rules = """
    title Steps of one cent and two
    period month
    chart $0.00 to $3,000.00
    old schedule Now
      bracket from $0.00 copay $0
      bracket over $3,000.00 copay $0.01
    new schedule Proposed
      bracket from $0.00 copay $0
      bracket over $3,000.00 copay $0.02
    household Parent
      people 2
      children 1
      price $1,200.00
    """

  expect write(plan.read(rules)) == """
    Steps of one cent and two
    Earnings from $0.00 to $3,000.00 a month

    Parent
    2 people, with 1 child in care at a full price of $1,200.00 a month

      Old: Now
        No raise on this chart loses money.

        Jump                    Closed dot   Open dot  Change
        Bracket over $3,000.00   $3,000.00  $2,999.99  -$0.01

      New: Proposed
        No raise on this chart loses money.
        Past this chart, a raise from $3,000.00 to $3,000.01 loses money.

        Jump                    Closed dot   Open dot  Change
        Bracket over $3,000.00   $3,000.00  $2,999.98  -$0.02

    """
}

test "each household gets its own warning" {
  rules = """
    title Each household has its own
    period month
    chart $1,000.00 to $4,000.00
    old schedule Now
    for 2 people
      bracket from $0.00 copay $0
      cutoff over $2,500.00
    for 3 or more people
      bracket from $0.00 copay $0
      cutoff over $4,500.00
    new schedule Proposed
      bracket from $0.00 copay $0
      bracket over $2,000.00 copay $100.00 per child
      cutoff from $5,000.00
    household Parent
      people 2
      children 1
      price $1,200.00
    household Parent of two
      people 3
      children 2
      price $200.00
    """

  expect write(plan.read(rules)) == """
    Each household has its own
    Earnings from $1,000.00 to $4,000.00 a month

    Parent
    2 people, with 1 child in care at a full price of $1,200.00 a month

      Old: Now
        Loss range  Starts at  Regained at  Earlier best  Worst loss   Worst at
        1           $2,500.01    $3,700.00     $2,500.00   $1,199.99  $2,500.01

        Jump                   Closed dot   Open dot      Change
        Cutoff over $2,500.00   $2,500.00  $1,300.00  -$1,200.00

      New: Proposed
        Loss range  Starts at  Regained at  Earlier best  Worst loss   Worst at
        1           $2,000.01    $2,100.00     $2,000.00      $99.99  $2,000.01
        Past this chart, a raise from $4,999.99 to $5,000.00 loses money.

        Jump                    Closed dot   Open dot    Change
        Bracket over $2,000.00   $2,000.00  $1,900.00  -$100.00

    Parent of two
    3 people, with 2 children in care at a full price of $200.00 a month

      Old: Now
        No raise on this chart loses money.
        Past this chart, a raise from $4,500.00 to $4,500.01 loses money.

      New: Proposed
        Loss range  Starts at  Regained at  Earlier best  Worst loss   Worst at
        1           $2,000.01    $2,200.00     $2,000.00     $199.99  $2,000.01

        Jump                    Closed dot   Open dot    Change
        Bracket over $2,000.00   $2,000.00  $1,800.00  -$200.00

    """
}

test "the warning reaches the largest amount" {
  rules = """
    title The far end
    period month
    chart $0.00 to $3,000.00
    old schedule Now
      bracket from $0.00 copay 7% of income
    new schedule Proposed
      bracket from $0.00 copay $0
      cutoff from $999,999,999.99
    household Parent
      people 2
      children 1
      price $1,200.00
    """

  expect write(plan.read(rules)) == """
    The far end
    Earnings from $0.00 to $3,000.00 a month

    Parent
    2 people, with 1 child in care at a full price of $1,200.00 a month

      Old: Now
        No raise on this chart loses money.

      New: Proposed
        No raise on this chart loses money.
        Past this chart, a raise from $999,999,999.98 to $999,999,999.99 loses money.

    """
}

test "rules with no indents, or with uneven ones, are accepted" {
  rules = """
    title Flat and uneven indents
    chart $0 to $6,000
    old schedule Now
    for 2 people
    bracket from $0 copay $0
    for 3 or more people
    bracket from $0 copay $0
    cutoff over $3,000
    new schedule Proposed
      for 2 people
        bracket from $0 copay $0
      for 3 or more people
          bracket from $0 copay $0
    # The cutoff is still indented more than its for line.

       cutoff over $3,500
    household Parent
      people 2
      children 1
      price $1,200
    household Parent of two
    people 3
    children 2
    price $2,000
    """

  expect write(plan.read(rules)) == """
    Flat and uneven indents
    Earnings from $0.00 to $6,000.00 a month

    Parent
    2 people, with 1 child in care at a full price of $1,200.00 a month

      Old: Now
        No raise on this chart loses money.

      New: Proposed
        No raise on this chart loses money.

    Parent of two
    3 people, with 2 children in care at a full price of $2,000.00 a month

      Old: Now
        Loss range  Starts at  Regained at  Earlier best  Worst loss   Worst at
        1           $3,000.01    $5,000.00     $3,000.00   $1,999.99  $3,000.01

        Jump                   Closed dot   Open dot      Change
        Cutoff over $3,000.00   $3,000.00  $1,000.00  -$2,000.00

      New: Proposed
        Loss range  Starts at  Regained at  Earlier best  Worst loss   Worst at
        1           $3,500.01    $5,500.00     $3,500.00   $1,999.99  $3,500.01

        Jump                   Closed dot   Open dot      Change
        Cutoff over $3,500.00   $3,500.00  $1,500.00  -$2,000.00

    """
}

test "a cutoff below the chart gets a warning" {
  rules = """
    title A lowered cutoff
    period month
    chart $4,000.00 to $6,000.00
    old schedule Now
      bracket from $0.00 copay $0
      cutoff over $4,500.00
    new schedule Proposed
      bracket from $0.00 copay $0
      cutoff over $2,000.00
    household Parent
      people 2
      children 1
      price $1,200.00
    """

  expect write(plan.read(rules)) == """
    A lowered cutoff
    Earnings from $4,000.00 to $6,000.00 a month

    Parent
    2 people, with 1 child in care at a full price of $1,200.00 a month

      Old: Now
        Loss range  Starts at  Regained at  Earlier best  Worst loss   Worst at
        1           $4,500.01    $5,700.00     $4,500.00   $1,199.99  $4,500.01

        Jump                   Closed dot   Open dot      Change
        Cutoff over $4,500.00   $4,500.00  $3,300.00  -$1,200.00

      New: Proposed
        No raise on this chart loses money.
        Before this chart, a raise from $2,000.00 to $2,000.01 loses money.

    """
}

test "a range that's regained at the chart's start gets a warning, and a cent later it's listed" {
  rules = """
    title Regained at the start, or a cent later
    period month
    chart $3,200.00 to $5,000.00
    old schedule Now
      bracket from $0.00 copay $0
      cutoff over $2,000.00
    new schedule Proposed
      bracket from $0.00 copay $0
      cutoff over $2,000.01
    household Parent
      people 2
      children 1
      price $1,200.00
    """

  expect write(plan.read(rules)) == """
    Regained at the start, or a cent later
    Earnings from $3,200.00 to $5,000.00 a month

    Parent
    2 people, with 1 child in care at a full price of $1,200.00 a month

      Old: Now
        No raise on this chart loses money.
        Before this chart, a raise from $2,000.00 to $2,000.01 loses money.

      New: Proposed
        Loss range  Starts at  Regained at  Earlier best  Worst loss   Worst at
        1           $2,000.02    $3,200.01     $2,000.01   $1,199.99  $2,000.02

    """
}

test "the warning about the lowest range stands above the one past the chart" {
  rules = """
    title Both warnings
    period month
    chart $2,000.00 to $3,000.00
    old schedule Now
      bracket from $0.00 copay $0
      bracket from $1,000.00 copay $40.00
      bracket over $1,500.00 copay $200.00
      bracket over $1,950.00 copay $300.00
      cutoff over $3,600.00
    new schedule Proposed
      bracket from $0.00 copay $0
      cutoff from $4,000.00
      reduce by 200% of income over $1,000.00 up to $1,100.00
    household Parent
      people 2
      children 1
      price $1,200.00
    """

  expect write(plan.read(rules), with_changes: true) == """
    Both warnings
    Earnings from $2,000.00 to $3,000.00 a month

    Parent
    2 people, with 1 child in care at a full price of $1,200.00 a month

      Old: Now
        Loss range  Starts at  Regained at  Earlier best  Worst loss   Worst at
        1           $1,950.01    $2,050.00     $1,750.00      $99.99  $1,950.01
        Before this chart, a raise from $999.99 to $1,000.00 loses money.
        Past this chart, a raise from $3,600.00 to $3,600.01 loses money.

      New: Proposed
        No raise on this chart loses money.
        Before this chart, a raise from $1,000.00 to $1,000.01 loses money.
        Past this chart, a raise from $3,999.99 to $4,000.00 loses money.

      Change from old to new, at all earnings
        Family pays       From    Through  Largest at  Old payment  New payment      Change
        less         $1,000.00  $1,019.99   $1,000.00       $40.00        $0.00     -$40.00
        more         $1,020.01  $1,500.00   $1,100.00       $40.00      $200.00    +$160.00
        less         $1,950.01  $3,999.99   $3,600.01    $1,200.00      $200.00  -$1,000.00

    """
}

test "harmless steps below the chart get no warning" {
  rules = """
    title Harmless steps, and a minimum above the price
    period month
    chart $2,000.00 to $3,000.00
    old schedule Now
      bracket from $0.00 copay $20.00
      bracket over $500.00 copay $10.00
      bracket from $1,000.00 copay $10.01
    new schedule Proposed
      bracket from $0.00 copay $0
      cutoff over $1,000.00
      minimum fee $50.00
    household Parent
      people 2
      children 1
      price $30.00
    """

  expect write(plan.read(rules), with_changes: true) == """
    Harmless steps, and a minimum above the price
    Earnings from $2,000.00 to $3,000.00 a month

    Parent
    2 people, with 1 child in care at a full price of $30.00 a month

      Old: Now
        No raise on this chart loses money.

      New: Proposed
        No raise on this chart loses money.

      Change from old to new, at all earnings
        Family pays   From  Through  Largest at  Old payment  New payment   Change
        more         $0.00   no end     $500.01       $10.00       $30.00  +$20.00

    """
}
