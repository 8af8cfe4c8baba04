#!/bin/sh
# Runs the built program, $PROGRAM, on the widest chart, with far more rules than any office has.
set -e

expect_count() {
  found=$(grep -c -- "$2" "$1" || true)
  [ "$found" = "$3" ] || { echo "expected $3 lines with '$2' in $1, but found $found"; exit 1; }
}

# Each old bracket costs $100 more than the last. The new reductions each take 200% for a while.
awk 'BEGIN {
  print "chart $0 to $999,999,999.99"
  print "old schedule Steps\nbracket from 0 copay 0"
  for (i = 1; i <= 20000; i++) printf "bracket over %d copay %d\n", i * 40000, i * 100
  print "new schedule Slopes\nbracket from 0 copay 0"
  for (i = 1; i <= 500; i++)
    printf "reduce by 200%% of income over %d up to %d\n", i * 1000000, i * 1000000 + 1000
  print "cutoff from $999,999,999.99"
  print "household Large\npeople 4\nchildren 2\nprice $999,999,999.99"
}' > rules

"$PROGRAM" rules --report > report
expect_count report '^ *Bracket over' 20000
expect_count report '^ *20000  *\$800,000,000.01  *\$800,000,100.00 ' 1
expect_count report '^ *500  *\$500,000,000.01  *\$500,002,000.00 ' 1
expect_count report '^ *501  *\$999,999,999.99  *off the chart ' 1

"$PROGRAM" rules -o chart.svg
expect_count chart.svg '<g><title>Up to .* worse off' 20501
expect_count chart.svg "class='brink'" 148  # 91 in 362 pixels, 56 in 226, and the cutoff's
expect_count chart.svg '>range 501 runs off the chart<' 1
"$PROGRAM" rules | cmp - chart.svg

# On the narrowest chart, the warning has to be found past 20,000 harmless brackets, or 500 slopes.
awk 'BEGIN {
  print "chart $0 to $0.01"
  print "old schedule Steps\nbracket from 0 copay 0"
  for (i = 1; i <= 20000; i++) printf "bracket over %d copay %.2f\n", i * 40000, i / 100
  print "cutoff from $999,999,999.99"
  print "new schedule Slopes\nbracket from 0 copay 0"
  for (i = 1; i <= 500; i++)
    printf "reduce by 100%% of income over %d up to %d\n", i * 1000000, i * 1000000 + 1000
  print "cutoff over $900,000,000"
  print "household Large\npeople 4\nchildren 2\nprice $999,999,999.99"
}' > narrow

"$PROGRAM" narrow --report > report
"$PROGRAM" narrow -o chart.svg
for output in report chart.svg; do
  expect_count $output 'Past this chart, a raise from \$999,999,999.98 to \$999,999,999.99 ' 1
  expect_count $output 'Past this chart, a raise from \$900,000,000.00 to \$900,000,000.01 ' 1
done

# At the other end, the warning names the lowest of the 20,000 or 500 ranges below the chart.
sed '1s/.*/chart $999,999,999.98 to $999,999,999.99/' rules > high

"$PROGRAM" high --report > report
"$PROGRAM" high -o chart.svg
for output in report chart.svg; do
  expect_count $output 'Before this chart, a raise from \$40,000.00 to \$40,000.01 ' 1
  expect_count $output 'Before this chart, a raise from \$1,000,000.00 to \$1,000,000.01 ' 1
done

# With --changes, on the widest chart, two schedules of 20,000 brackets take turns to cost more.
awk 'BEGIN {
  print "chart $0 to $999,999,999.99"
  print "old schedule Steps\nbracket from 0 copay 0"
  for (i = 1; i <= 20000; i++) printf "bracket over %d copay %d\n", i * 40000, i * 100
  print "new schedule Other steps\nbracket from 0 copay 50"
  for (i = 1; i <= 20000; i++)
    printf "bracket from %d copay %d\n", i * 40000 + 20000, i * 100 + 50
  print "household Large\npeople 4\nchildren 2\nprice $999,999,999.99"
}' > turns

"$PROGRAM" turns --report --changes > report
expect_count report '^    more ' 20001
expect_count report '^    less ' 20000
expect_count report '^    less  *\$800,000,000.01  *\$800,019,999.99 .* -\$50.00$' 1
expect_count report '^    more  *\$800,020,000.00  *no end .* +\$50.00$' 1

"$PROGRAM" turns --changes -o chart.svg
expect_count chart.svg '>more</text>' 20001
expect_count chart.svg '>less</text>' 20000
expect_count chart.svg "<title>At exactly .* class='change-closed'" 40000

# Rates that differ by 0.0001% make one range, though their rounded payments flicker all along it.
cat > close <<'END'
chart $0 to $999,999,999.99
old schedule Now
bracket from $0 copay 7% of income
new schedule Proposed
bracket from $0 copay 7.0001% of income
household Large
people 4
children 2
price $999,999,999.99
END

"$PROGRAM" close --report --changes > report
expect_count report '^    more  *\$10,000.00  *no end  *\$999,999,999.99 .* +\$1,000.00$' 1
"$PROGRAM" close --changes -o chart.svg
expect_count chart.svg '<title>The family pays ' 1

# A minimum of $1,000,000 hides the first 10,000 old steps, and all 500 new slopes.
awk '{ print } / schedule / { print "minimum fee $1,000,000" }' rules > floored

"$PROGRAM" floored --report --changes > report
expect_count report '^ *Bracket over' 10000
expect_count report '^ *1  *\$400,040,000.01  *\$400,040,100.00 ' 1
expect_count report '^ *1  *\$999,999,999.99  *off the chart ' 1
expect_count report '^    less  *\$400,040,000.01  *\$999,999,999.98 .* -\$1,000,000.00$' 1
"$PROGRAM" floored --changes -o chart.svg
expect_count chart.svg '<g><title>Up to .* worse off' 10001
