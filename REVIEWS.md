# Reviews

## 2027-01-08, after `--end-in-99`
**No bug found.**

### What I tried
- The 23 given cases, and 28,000 random sales against a model of my own, with every mix of the
  options. They had ties, repeated rows, and prices and floors within a dollar of each other. I
  checked the pairs, conflicts, causes, "Also raise" lines, totals and exit codes, and for up to five
  products, tried all prices and all choices of which to round. Each corrected file was read back
  and corrected again. 185 more sales had 520 to 1,100 products.
- Odd text: invisible spaces, inch marks, emoji, byte-order marks, repeated headers, odd numbers,
  the largest amount, and dates from year 0 to 9999.
- Large files with CRLF, blank rows, long cells and quoted notes that look like rows, both whole and
  cut short, from a file and from a pipe. Also a link, a full disk, and the program piped into
  itself.
- Eleven large shapes, of up to 50,000 products, 60 columns or a year of stretches. The slowest took
  7 s. README.md's worst case, a chain of 8,000 locks, took 2 s and the 1.3 GB that it says.

### For the owner to decide
None of these breaks a stated rule, but each could hurt without a warning.
1. **`--end-in-99` leaves some repairs unrounded, and doesn't mark them.** This is NOTES.md's open
   question. Air at 900.00 with a floor of 640.00, under a better Pro at 640.50, is lowered to
   640.50. Air raised to its floor of 800.00 stays there if Pro is at 800.50. You'd still have to
   search the report for them.
2. **An amount like `1.200` is read as 1.20,** though `1.299` and `1,200` are refused. If that's
   Pro's price, with a point for thousands, the report lowers Air from 700.00 to 1.20. Likewise, a
   deal of `15`, meant as 15% off, is a price of 15.00. Only floors stop such repairs, and
   `--corrected` applies them unseen. Should a third decimal place be refused?
3. **Labels that differ only in the style of their punctuation don't match.** With `Men's` and
   `Men’s` in a `=` column, or `wi-fi` with a plain and a no-break hyphen, a better product at 700.00
   and a worse one at 900.00 give "Prices are in order."
4. **Only the six placeholders are missing.** Two products with `—`, `n.a.`, `NULL` or `#VALUE!` in a
   `=` column are compared as one range, and one is repriced.
5. **A conflict in one range withholds the repairs of all.** A television locked under its floor
   leaves the laptops upside down for that stretch. The exit code is 3, and `--excuse-conflicts`
   gets around it.
6. **A pair that meets at a floor doesn't name it.** With Air at 900.00, its floor at 640.00 and Pro
   at 600.00, both go to 640.00, each "to cost no less" or "no more" than the other. Nothing says
   where 640.00 came from.
7. **A file that's cut off at a last cell can lose a lock.** A final row that ends in `800,` for
   `800,yes` is read as unlocked, and repaired. Only requiring a final line break would catch it.
