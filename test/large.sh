#!/bin/sh
# Runs the built program, $PROGRAM, on notes far larger than a greenhouse would keep.
set -eu

expect_count() {
  count=$(grep -cF -- "$2" "$1" || true)
  [ "$count" = "$3" ] || { echo "expected '$2' $3 times in $1, but got $count"; exit 1; }
}

# 100 plants on 24 dates, each gaining a leaf and a leafy shoot every time.
awk 'BEGIN {
  for (plant = 1; plant <= 100; plant++) {
    print "plant P" plant "\nleaves alternate"
    for (day = 1; day <= 24; day++) {
      printf "date 2027-03-%02d\nsoil: stem main\n", day
      for (j = 1; j <= day; j++) {
        print "main " j ": leaf L" j ", stem S" j
        for (k = 1; k <= day - j && k <= 5; k++) print "S" j " " k ": leaf L" j "-" k
      }
    }
  }
}' > season
"$PROGRAM" season -o season.svg
expect_count season.svg 'class="stage"' 2400
expect_count season.svg 'class="stem new"' 2300

# The same season, written as what changed.
awk 'BEGIN {
  for (plant = 1; plant <= 100; plant++) {
    print "plant P" plant "\nleaves alternate\ndate 2027-03-01\nsoil: stem main"
    for (day = 1; day <= 24; day++) {
      if (day > 1) printf "date 2027-03-%02d changes\n", day
      for (j = 1; j < day; j++) if (day - j <= 5) print "S" j " " day - j ": leaf L" j "-" day - j
      print "main " day ": leaf L" day ", stem S" day
    }
  }
}' > changes
"$PROGRAM" changes | cmp - season.svg
"$PROGRAM" --table season -o season.csv
"$PROGRAM" --table changes | cmp - season.csv
expect_count season.csv ',1,seen,yes' 2300

# One week of it, which begins on a short date.
"$PROGRAM" changes --from 2027-03-08 --until 2027-03-14 -o week.svg
expect_count week.svg 'class="stage"' 700
expect_count week.svg 'stroke="#eee8d8"' 1400  # the numbered lines
"$PROGRAM" season --from 2027-03-08 --until 2027-03-14 | cmp - week.svg
"$PROGRAM" --table changes --from 2027-03-08 --until 2027-03-14 -o week.csv
awk -F, 'NR == 1 || ($1 >= "2027-03-08" && $1 <= "2027-03-14")' season.csv | cmp - week.csv
"$PROGRAM" season --from 2027-03-01 --until 2027-03-24 | cmp - season.svg

# Each of 20,000 stems grows from the one before.
awk 'BEGIN {
  print "plant Deep\nleaves alternate\ndate 2027-03-01\nsoil: stem S0"
  for (n = 1; n <= 20000; n++) print "S" (n - 1) " 2: stem S" n
}' > deep
"$PROGRAM" deep -o deep.svg
expect_count deep.svg 'S20000: order 20000 stem' 1

# One cut takes them all.
printf 'plant Deep\ndate 2027-03-08 partial\ncut: S1\n' > pruned
"$PROGRAM" --table deep pruned -o deep.csv
expect_count deep.csv ',cut,no' 20000

# 32,767 stems, each of which forks in two.
awk 'BEGIN {
  print "plant Wide\nleaves paired\ndate 2027-03-01\nsoil: stem S1"
  for (n = 1; n < 16384; n++) print "S" n " 1: stem S" 2 * n ", stem S" 2 * n + 1
}' > wide
"$PROGRAM" wide -o wide.svg
expect_count wide.svg 'order 14 stem' 16384

# 20,000 organs at one joint.
awk 'BEGIN {
  print "plant Crowded\nleaves paired\ndate 2027-03-01\nsoil: stem main"
  for (n = 1; n <= 20000; n++) print "main 9223372036854775807: flower F" n
}' > crowded
"$PROGRAM" crowded -o crowded.svg
expect_count crowded.svg ': flower on main' 20000

# One line sheds them all.
awk 'BEGIN {
  printf "plant Crowded\ndate 2027-03-08 changes\nshed: F1"
  for (n = 2; n <= 20000; n++) printf ", F%d", n
}' > dropped
"$PROGRAM" crowded dropped -o crowded.svg
expect_count crowded.svg 'class="flower shed"' 20000

# A plain date with no soil line would shed the lowest stem, which this cut doesn't take.
printf 'plant Deep\ndate 2027-03-08\ncut: S1\n' > careless
code=0
"$PROGRAM" deep careless 2> refusal || code=$?
[ "$code" = 1 ]
expect_count refusal 'careless:2: 2027-03-08 has no `soil:` line, and would shed S0:' 1
