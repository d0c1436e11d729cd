#!/bin/sh
# Runs the built program on 50,000 products whose locks all conflict with one mistyped floor, in
# each of four stretches. Whatever the range's shape, that takes about a second. The limit is on
# processor time, so that a busy machine doesn't reach it.
. "$(dirname "$0")/helpers.sh"
ulimit -t 15

awk -v header="$offers_header" 'BEGIN {
  print header
  for (day = 10; day < 14; day++) print "Daily,base,2027-12-" day ",2027-12-" day ",1 off,"
  for (i = 0; i < 50000; i++) print "Door,p" i ",2027-12-10,2027-12-13,800,yes"
}' > offers

# Takes a name, a number of columns, and an awk expression for product i's score in column k.
expect_conflicts() {
  awk -v width="$2" 'BEGIN {
    for (k = 0; k < width; k++) { columns = columns ",c" k "+"; zeros = zeros ",0" }
    print "product,price,floor" columns
    print "base,700,6000" zeros
    for (i = 0; i < 50000; i++) {
      row = "p" i ",1000,0"
      for (k = 0; k < width; k++) row = row "," (1 + '"$3"')
      print row
    }
  }' > products
  count=$(expect_exit 3 "$PROGRAM" products offers |
    grep -c '^    base has a floor of 6000.00$' || true)
  [ "$count" = 200000 ] || fail "$1: expected 200000 chains in time, but got $count"
}

expect_conflicts twins 1 0
expect_conflicts "layers of twins" 1 "i % 3"
expect_conflicts "none better than another" 2 "(k ? i : 50000 - i)"
expect_conflicts "a late step between" 2 "(k ? 25000 - int(i / 2) + i % 2 : int(i / 2))"
expect_conflicts "more columns than a sieve" 16 "int(i / 2 ^ k) % 2"
expect_conflicts "only the last columns tell" 10 "(k < 8 ? 0 : k == 8 ? i : 50000 - i)"
