#!/bin/sh
# Runs the built program on a large retailer's sale, with 2.7 million pairs, 379,000 repairs and six
# conflicts.
set -eu

awk -f "$(dirname "$0")/holiday_sale.awk"
{ "$PROGRAM" products offers || echo $? > code; } | cksum > out
echo "2323449696 341830612" | diff - out
echo 3 | diff - code

# This checksum is of the report that the program wrote before it was tuned.
{ "$PROGRAM" products offers || true; } | grep -v '^    Also raise ' | cksum > rest
echo "2875702562 340814911" | diff - rest

# A pipe can't be read by slabs, so this takes the way that reads a file whole.
cat offers | { "$PROGRAM" products /dev/stdin || true; } | cksum | diff out -
