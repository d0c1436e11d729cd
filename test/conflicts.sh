#!/bin/sh
# Runs the built program on 50,000 products whose locks all conflict with one mistyped floor, in
# each of ten stretches. That takes about a second, and the limit is on processor time, so that a
# busy machine doesn't reach it.
set -eu
ulimit -t 15

awk 'BEGIN {
  print "promotion,product,from,to,deal,locked"
  for (day = 10; day < 20; day++) print "Daily,base,2027-12-" day ",2027-12-" day ",1 off,"
  for (i = 0; i < 50000; i++) print "Door,p" i ",2027-12-10,2027-12-19,800,yes"
}' > offers

# Takes a name, a number of columns, and an awk expression for product i's score in column k.
expect_conflicts() {
  awk -v width="$2" 'BEGIN {
    for (k = 0; k < width; k++) { columns = columns ",c" k "+"; zeros = zeros ",0" }
    print "product,price,floor" columns
    print "base,700,6000" zeros
    for (i = 0; i < 50000; i++) {
      row = "p" i ",1000,0"
      for (k = 0; k < width; k++) row = row "," (1 + '"$3"')
      print row
    }
  }' > products
  count=$("$PROGRAM" products offers | grep -c '^    base has a floor of 6000.00$' || true)
  [ "$count" = 500000 ] || { echo "$1: expected 500000 chains in time, but got $count"; exit 1; }
}

expect_conflicts twins 1 0
