#!/bin/sh
# Corrects large sales with the built program. The limit is on processor time, so that a busy
# machine doesn't reach it.
. "$(dirname "$0")/helpers.sh"
ulimit -t 20

# Takes a file for the output, and then the arguments. All these sales have conflicts.
correct() {
  output=$1
  shift
  expect_exit 3 "$PROGRAM" --corrected "$@" > "$output"
  expect_text err 'conflicts remain'
}

awk -f "$(dirname "$0")/holiday_sale.awk"
uncompared=$(expect_exit 3 "$PROGRAM" products offers | grep -c '^Not compared')
for option in "" --end-in-99 --excuse-conflicts "--excuse-conflicts --end-in-99"; do
  correct once $option products offers
  grep -q '^Price repair,' once
  grep -q "^holiday-prices: $uncompared products not compared" err

  # Correcting it again changes nothing, and a pipe will do for the file.
  cat once | correct twice $option products /dev/stdin
  cmp once twice

  # With conflicts excused, only the six locks that have chains are still under worse products.
  case $option in --excuse-conflicts*) ;; *) continue ;; esac
  expect_exit 3 "$PROGRAM" products once | awk '
    /^  Upside down: / { better[$4] }
    /^  Conflict: / { chains++; delete better[$3] }
    /^  (No consistent|Prices are|[0-9]+ repair)/ { for (name in better) others++ }
    END { print chains, others + 0 }' > out
  echo "6 0" | diff - out
done

# One floor is under 50,000 locked products, each better than the last. Their whole chains would
# take 10 GB, and aren't needed. The floor still holds up the product above them all.
awk -v header="$offers_header" 'BEGIN {
  print "product,price,floor,speed+\nbase,900,900,0\nbest,700,0,50001" > "products"
  print header > "offers"
  for (i = 1; i <= 50000; i++) {
    print "p" i ",1000,0," i > "products"
    print "Door,p" i ",2027-12-10,2027-12-13,800,yes" > "offers"
  }
}'
correct out --excuse-conflicts products offers
{ cat offers; echo "Price repair,best,2027-12-10,2027-12-13,raised to 900.00,no"; } | cmp - out
