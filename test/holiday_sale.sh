#!/bin/sh
# Runs the built program on a large retailer's sale, with 2.7 million pairs, 379,000 repairs and six
# conflicts.
. "$(dirname "$0")/helpers.sh"

awk -f "$(dirname "$0")/holiday_sale.awk"
expect_exit 3 "$PROGRAM" products offers | cksum > out
echo "2323449696 341830612" | diff - out

# This checksum is of the report that the program wrote before it was tuned.
expect_exit 3 "$PROGRAM" products offers | grep -v '^    Also raise ' | cksum > rest
echo "2875702562 340814911" | diff - rest

# A pipe can't be read by slabs, so this takes the way that reads a file whole.
cat offers | expect_exit 3 "$PROGRAM" products /dev/stdin | cksum | diff out -
