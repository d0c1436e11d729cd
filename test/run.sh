#!/bin/sh
# Tests the output and exit codes of the built program.
. "$(dirname "$0")/helpers.sh"

cat > products <<END
product,price,floor,ram+
Air,800,0,8
Pro,900,0,16
END
cat > offers <<END
$offers_header
Flash,Pro,2027-12-01,2027-12-01,750,
END
expect_exit 1 "$PROGRAM" products offers > out
expect_text out 'Pro at 750.00 (Flash) is better than Air at 800.00 (regular price)'
expect_text out 'lower Air at 800.00 (regular price) to 750.00'

expect_exit 2 "$PROGRAM" missing offers
expect_text err 'no such file or folder'

# A pipe can't be read again to look for the line.
with_bad_byte() { printf 'a,"b\nc"\nCaf\351\n' | "$@"; }
for arguments in "/dev/stdin offers" "products /dev/stdin" "--corrected products /dev/stdin"; do
  expect_exit 2 with_bad_byte "$PROGRAM" $arguments
  expect_text err "/dev/stdin, line 3: it isn't UTF-8 text"
done

expect_exit 0 "$PROGRAM" --help > out
expect_text out usage

# A report that can't be written outranks its own verdict, which would be 1.
with_output_closed() { "$@" >&-; }
expect_exit 4 with_output_closed "$PROGRAM" products offers
expect_text err 'holiday-prices: the report is incomplete'

if [ -c /dev/full ]; then
  with_full_disk() { "$@" > /dev/full; }
  expect_exit 4 with_full_disk "$PROGRAM" products offers
  expect_text err 'the report is incomplete: "standard output": the disk is full'
fi

# A file that's lost comes with no count of the products that weren't compared.
echo "Flex,500,0," >> products
expect_exit 4 with_output_closed "$PROGRAM" --corrected products offers
[ "$(wc -l < err)" -eq 1 ] || fail "expected one line, but got: $(cat err)"
expect_text err 'holiday-prices: the corrected file is incomplete'
