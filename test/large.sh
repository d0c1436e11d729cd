#!/bin/sh
# Runs the built program on large ranges whose answers are known.
. "$(dirname "$0")/helpers.sh"

expect_report() {
  expect_exit "$1" "$PROGRAM" products offers > out
  cmp expected out
}

# Each of 50,000 products is better than the last, which is far more ranks than there are grades.
# A promotion puts every tenth one 50 cents under the one before it.
awk -v header="$offers_header" 'BEGIN {
  n = 50000
  print "product,price,floor,speed+,weight-" > "products"
  print header > "offers"
  print "2027-12-01 to 2027-12-24" > "expected"
  for (i = 1; i <= n; i++) {
    print "p" i "," i ",0," i "," int((n - i) / 7) > "products"
    if (i % 10) continue
    print "Sale,p" i ",2027-12-01,2027-12-24,1.50 off," > "offers"
    print "  Upside down: p" i " at " (i - 2) ".50 (Sale) is better than p" (i - 1) " at " \
      (i - 1) ".00 (regular price)" > "expected"
  }
  for (i = n; i > 0; i -= 10) {
    print "  Repair: lower p" (i - 1) " at " (i - 1) ".00 (regular price) to " (i - 2) \
      ".50, to cost no more than p" i > "expected"
  }
  print "  5000 repairs, moving prices by 2500.00 in all." > "expected"
}'
expect_report 1

# Every pair of 2,001 products is upside down, so they all meet at the middle price.
awk 'BEGIN {
  print "product,price,floor,speed+"
  for (i = 0; i <= 2000; i++) print "p" i "," (2000 - i) ",0," i
}' > products
printf '%s\n' "$offers_header" 'Sale,p0,2027-12-01,2027-12-01,0 off,' > offers
expect_exit 1 "$PROGRAM" products offers | awk '
  /Upside down/ { pairs++ }
  / to 1000\.00, / { repairs++ }
  { last = $0 }
  END { print pairs, repairs, last }' > out
echo "2001000 2000   2000 repairs, moving prices by 1001000.00 in all." | diff - out

# One locked product caps 49,999 twins, whose cause is far from most of them.
awk 'BEGIN {
  print "product,price,floor,speed+"
  for (i = 0; i < 50000; i++) print "p" i ",1000,0," (i == 0)
}' > products
printf '%s\n' "$offers_header" 'Door,p0,2027-12-01,2027-12-01,10,yes' > offers
expect_exit 1 "$PROGRAM" products offers | grep -c ' to 10.00, to cost no more than p0$' > out
echo 49999 | diff - out

# One lock caps a chain of 49,999 products. A floor halfway up keeps all those above it from being
# rounded down, and none of those below.
awk 'BEGIN {
  print "product,price,floor,speed-"
  for (i = 0; i < 50000; i++) print "p" i ",1000," (i == 25000 ? 10 : 0) "," i
}' > products
expect_exit 1 "$PROGRAM" --end-in-99 products offers | awk '
  / to 10\.00, / { held++ }
  / to 9\.99, / { rounded++ }
  END { print held, rounded }' > out
echo "25000 24999" | diff - out

# One product has 200,000 offers under its floor, two at each price, with the dearest first.
printf 'product,price,floor,speed+\np,100000,100000,1\n' > products
awk -v header="$offers_header" 'BEGIN {
  n = 100000
  print header > "offers"
  print "2027-12-01\n  Repair: raise p at 0.00 (B) to " n ".00, its floor" > "expected"
  for (i = 0; i < 2 * n; i++) {
    print (i < n ? "B" : "A") ",p,2027-12-01,2027-12-01," (n - 1 - i % n) "," > "offers"
    if (!i) continue
    print "    Also raise " (i % 2 ? "A" : "B") " from " int(i / 2) ".00 to " n ".00" > "expected"
  }
  print "  1 repair, moving prices by " n ".00 in all." > "expected"
}'
expect_report 1

# A column of 200,000 cells has its one number first and its one "no" last, many slabs apart.
awk 'BEGIN {
  print "product,price,floor,kg-"
  for (i = 1; i <= 200000; i++) print "p" i ",1,0," (i == 1 ? "1.3" : i < 200000 ? "N/A" : "no")
}' > products
: > expected
expect_report 2
grep -q 'products, line 200001: kg- is "no", .* be mixed$' err

# A bad byte after that mistake is reported in its place.
printf 'Caf\351,1,0,1\n' >> products
expect_report 2
grep -q "products, line 200002: it isn't UTF-8 text$" err
