#!/bin/sh
# Corrects a day of 50,000 products in one range, whose prices don't follow their specifications.
# That should take about as long as it does with prices in reverse order. The limit is on processor
# time, so that a busy machine doesn't reach it.
. "$(dirname "$0")/helpers.sh"

printf '%s\n' "$offers_header" 'Daily,p10,2027-12-10,2027-12-10,10% off,' > offers

# Takes the columns, and awk expressions for product i's price, and then for its cells.
write_products() {
  awk 'function r(n) { s = s * 48271 % 2147483647; return s % n }
  BEGIN {
    s = 1
    OFS = ","
    print "product,price,floor,'"$1"'"
    for (i = 0; i < 50000; i++) { price = '"$2"'; print "p" i, price, 0, '"$3"' }
  }' > products
}

write_products speed+ "50000 - i" i
(expect_exit 1 "$PROGRAM" --corrected products offers > out; times > used)
limit=$(awk -F '[ms ]+' 'NR == 2 { print int(2 + 3 * (60 * ($1 + $3) + $2 + $4)) }' used)

# Takes a name, the checksum of the file that the program wrote when it was slow, and the rest
# for write_products.
expect_file() {
  write_products "$3" "$4" "$5"
  sum=$( (ulimit -t "$limit"; expect_exit 1 "$PROGRAM" --corrected products offers) | cksum)
  [ "$sum" = "$2" ] || fail "$1: expected $2 within $limit s, but got $sum"
}

any_price="300 + r(1700)"
expect_file "two specifications" "1859344348 2881879" a+,b+ "$any_price" "r(1000), r(1000)"
expect_file "few grades" "432706040 2866941" a+,b+ "$any_price" "r(41), r(8)"
expect_file "three specifications" "3813546945 2862326" a+,b+,c+ "$any_price" \
  "r(100), r(100), r(100)"
expect_file "many twins" "2694898261 2782035" a+,b- "$any_price" "r(12), r(4)"
expect_file "hardly any ties" "4251548996 2983030" a+,b+ "300 + r(1700000)" \
  "r(100000), r(100000)"
expect_file "specifications that agree" "894842363 2884284" a+,b+ "$any_price" "i, i + r(5000)"
expect_file "prices that rise a little" "2071623449 2873277" a+,b+ "$any_price" \
  "price + r(30000), r(1000)"
expect_file "prices that fall a little" "4167830162 2886386" a-,b+ "$any_price" \
  "price + r(30000), r(1000)"
