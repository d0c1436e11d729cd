# Reviews

## 2027-01-08, after `--end-in-99`
**No bug found.**

### What I tried
- The 23 given cases, and 28,000 random sales against a model of my own, with every mix of the
  options. They had ties, repeated rows, and prices and floors within a dollar of each other. I
  checked the pairs, conflicts, causes, "Also raise" lines, totals and exit codes, and for up to five
  products, tried all prices and all choices of which to round. Each corrected file was read back
  and corrected again. 185 more sales had 520 to 1,100 products.
- Odd text: invisible spaces, inch marks, emoji, byte-order marks, repeated headers, odd numbers,
  the largest amount, and dates from year 0 to 9999.
- Large files with CRLF, blank rows, long cells and quoted notes that look like rows, both whole and
  cut short, from a file and from a pipe. Also a link, a full disk, and the program piped into
  itself.
- Eleven large shapes, of up to 50,000 products, 60 columns or a year of stretches. The slowest took
  7 s. README.md's worst case, a chain of 8,000 locks, took 2 s and the 1.3 GB that it says.

### For the owner to decide
None of these breaks a stated rule, but each could hurt without a warning.
1. **`--end-in-99` leaves some repairs unrounded, and doesn't mark them.** This is NOTES.md's open
   question. Air at 900.00 with a floor of 640.00, under a better Pro at 640.50, is lowered to
   640.50. Air raised to its floor of 800.00 stays there if Pro is at 800.50. You'd still have to
   search the report for them.
2. **An amount like `1.200` is read as 1.20,** though `1.299` and `1,200` are refused. If that's
   Pro's price, with a point for thousands, the report lowers Air from 700.00 to 1.20. Likewise, a
   deal of `15`, meant as 15% off, is a price of 15.00. Only floors stop such repairs, and
   `--corrected` applies them unseen. Should a third decimal place be refused?
3. **Labels that differ only in the style of their punctuation don't match.** With `Men's` and
   `Men’s` in a `=` column, or `wi-fi` with a plain and a no-break hyphen, a better product at 700.00
   and a worse one at 900.00 give "Prices are in order."
4. **Only the six placeholders are missing.** Two products with `—`, `n.a.`, `NULL` or `#VALUE!` in a
   `=` column are compared as one range, and one is repriced.
5. **A conflict in one range withholds the repairs of all.** A television locked under its floor
   leaves the laptops upside down for that stretch. The exit code is 3, and `--excuse-conflicts`
   gets around it.
6. **A pair that meets at a floor doesn't name it.** With Air at 900.00, its floor at 640.00 and Pro
   at 600.00, both go to 640.00, each "to cost no less" or "no more" than the other. Nothing says
   where 640.00 came from.
7. **A file that's cut off at a last cell can lose a lock.** A final row that ends in `800,` for
   `800,yes` is read as unlocked, and repaired. Only requiring a final line break would catch it.

## 2027-01-08, a second look
**One bug found, of speed.** I saw no wrong answer, lost data or panic.

### Bug: a large range takes minutes to repair if its prices don't follow its specifications
**Input.** One range of 50,000 products, which is a size that README.md times, with two
specifications and a sale of 12 days. A user would have such prices after sorting the price column
alone, or with a mixed catalog that has no `=` column. Run this with `awk -f`, and then
`tmp/main --corrected products offers > corrected`.

```awk
function r(n) { s = s * 48271 % 2147483647; return s % n }
BEGIN {
  s = 1
  print "product,price,floor,speed+,battery+" > "products"
  for (i = 0; i < 50000; i++) print "p" i "," 300 + r(1700) ",0," r(1000) "," r(1000) > "products"
  print "promotion,product,from,to,deal,locked" > "offers"
  for (d = 10; d < 22; d++) print "Daily,p" d ",2027-12-" d ",2027-12-" d ",10% off," > "offers"
}
```

**The right answer** is the same 2.9 MB file, in seconds. A solver that I wrote for just two
specifications, with no floors or locks, found the same prices for all 12 days in 2.2 s on one core.
The program itself takes 3 s for a stretch of this size with its prices in reverse order, which has
twice the pairs. README.md gives 0.3 s for "50,000 products at random prices", though with far fewer
pairs, and names no growth worse than the square of a range's size.

**What it did.** It took **201 s** on four cores (577 s of processor time), and 1.9 GB.
- With only the first offer, 12,500 of these products take 0.4 s, 25,000 take 5 s, and all take
  49 s. So twice the products take about ten times as long.
- Few grades don't help. One stretch took 47 s with 41 ratings and 8 lengths of warranty, and 11 s
  with three specifications of 100 grades.
- It needs a very large range, and prices that are nearly unrelated to the specifications. Where they
  followed them loosely, a stretch took under 4 s. The report for one of the days above is 30 GB, so
  this matters mostly to `--corrected`.

### What else I tried
- About 60 more shapes of 50,000 products in one range. Only those like the above took over 5 s.
- 600 ranges of up to 5,000 products, with many ties, against that solver. Each had the least
  repair, and the lowest of those.
- 2,300 sales of up to 3,000 products, 17 columns and 5,000 grades, with floors, locks and every mix
  of the options. None of 8,700 sampled links of chains skipped a step, and no corrected file changed
  when it was corrected again.
- 27,000 files with stray quotes, line endings and bytes, many of them near where slabs meet. Each
  gave the same answer or mistake from a file as from a pipe.
- The holiday sale on one, two and four cores, and under valgrind, which has no AVX-512. The output
  was the same.
- An offers file that's replaced during the run, 1,200 times. See the last case below.

### For the owner to decide
These are besides the seven above.
1. **One excused lock can hide another's repair.** Air is locked at 500.00 under its floor of 640.00,
   Plus is better at 900.00, and Pro is best, locked at 600.00. `--excuse-conflicts` excuses Pro too,
   because of Air's floor, though that floor then binds nothing. So Plus stays 300.00 above Pro, with
   "Other prices are in order." Lowering it to 600.00 would have needed only Air to be excused.
2. **`--corrected` doesn't say that products weren't compared.** With Pro at 750.00, Air at 800.00
   and one of Pro's cells blank, it prints the file unchanged and exits with 0. Only the report has
   the "Not compared" line. Should standard error have one too?
3. **A deal of `+50` is a price of 50.00,** though it looks like 50.00 more. `--corrected` then
   lowers a worse product from 800.00 to 50.00, unless a floor stops it. Should a sign be refused?
4. **A mistyped year reprices other products for decades.** With Air's regular price above Pro's, and
   offers for Air on 2027-12-01 and 2072-12-02, `--corrected` adds a `Price repair` row for the 45
   years between them.
5. **A `Price repair` row leaves the extra columns blank.** An offer with `Leeds` in a `store` column
   is taken to run everywhere, and the row that it causes has no store.
6. **A file that isn't UTF-8 is refused with no line,** though NOTES.md gives a mistake its file and
   line. One `é` that was saved as Windows-1252 has to be found by hand.
7. **A file that's overwritten in place during the run can give the answer of neither version,**
   with no warning. That happened in 4 of 400 runs. One that's replaced by renaming always gave the
   old answer or the new, and one that was emptied first gave one of those or was refused.

## 2027-01-08, the owner's decisions
The slow repair is fixed. So are `1.200`, `+50`, quotes and dashes in labels, the silence of
`--corrected` about products that weren't compared, and the line of a byte that isn't UTF-8. All the
other cases above stay as they are.
