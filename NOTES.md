# Notes

## Open questions about the spec
None.

## Rules that must always hold
1. The pairs listed are exactly those that I'd find by comparing every two products by hand, on
   every day of the sale.
2. A missing specification, whether blank or one of the six placeholders, never makes a product
   better or worse than another.
3. A repair is in whole cents, never goes under a floor and never touches a locked offer.
4. Once I apply the repairs, no better product costs less than a worse one, unless I asked to excuse
   conflicts and the better one is an excused lock.
5. No smaller change would have done, with conflicts excused or not, apart from what `--end-in-99`
   adds by rounding.
6. I'm told that no consistent prices exist only when that's true, and am shown the chain of
   products that makes it so.
7. If I give each repaired product its new price, by changing just the offers that the report names
   (or its regular price, if that's named), then no other offer undercuts it in that stretch.
8. On every day, the corrected file gives each product the price that the report proposes, or else
   the price that it had. No locked row is changed or split.
9. The corrected file is always accepted, and correcting it again with the same options changes
   nothing.
10. `--end-in-99` moves a repaired price by 0.99 at most, and never changes a price that has no
    repair.
11. Whenever a product isn't compared for a missing specification, I'm told, whichever options I
    use.

## Other rules
- Products with identical specifications aren't ordered, and a better product may cost the same as a
  worse one.
- Offers don't stack: the lowest price wins. A locked offer shuts out the unlocked ones, even deeper
  ones, and of two locked offers the lower holds.
- A repair may go above the regular price, and the report marks each one that does.
- A lock under its own floor is a conflict, with one product in its chain.
- A "small" correction has the least total change in cents, and then the lowest prices.
- The sale runs from the first day of any offer to the last. Days within it that have no offer are
  checked too, at regular prices. An offers file with no offers is refused.
- A deal for less than nothing is refused, as is an offer for an unknown product or one that ends
  before it starts.
- A deal like `raised to 850.00` has to be above the regular price, and no other deal may be. It
  competes like any other offer, may be locked, and isn't undercut by the regular price.
- Of two equal offers for a product, the one that comes first in the file sets its price.
- A repair may change a product that has no offer. An unlocked price under its floor is raised even
  if it's in no pair.
- Each locked offer that conflicts gets one chain, which leads to the highest floor or lock at or
  below it. The chain is shown whole, even where it shares links with another.
- A products column with no +, - or = is refused, so that no specification is left out by mistake.
  At least one has to be + or -. Extra columns in the offers file are ignored, though no two columns
  can have one name.
- Product names must differ, are case-sensitive, and like promotion names can't be blank or hold
  control characters. Column names, deals, yes and no ignore ASCII case.
- Labels in a = column match if they read the same: case in any alphabet, how an accent is stored,
  the kind and number of spaces between words, invisible characters, and the styles of quotes and
  dashes that README.md lists don't count. Accents and punctuation do, and 13 isn't 13.0. A label of
  only invisible characters is refused.
- Spaces around a cell are ignored, including no-break and zero-width ones, so a cell of only spaces
  is blank. Below the header, a row with a blank in every column is ignored too. One that has a
  placeholder but no name is refused.
- Before the "off" of a deal, and after its "raised" and its "to", any run of those spaces counts as
  one. There has to be at least one.
- A file with only CR line endings, or with a row of empty cells above its header, is refused.
- Only the first mistake is reported, with its file and line. A byte that isn't UTF-8 comes ahead of
  its file's other mistakes, and line breaks inside quoted cells count toward its line.
- Pairs are listed from the cheapest worse product up, and repairs from the dearest new price down.
- `--excuse-conflicts` excuses just the locks that get a chain, even one whose chain ends at the
  floor of another excused lock. Each keeps its price, and may cost less than worse products. Its
  floor binds nothing, but a better product that isn't excused has to cost at least its price.
- No product is lowered "to cost no more than" an excused lock. A stretch with one still exits 3.
- `--corrected` changes the row that sets a repaired price, and each "Also raise" row, for just that
  stretch's days. The row is split where it stands, in date order, into as few rows as possible.
- A repaired regular price gets a `Price repair` row for each run of days at one price. Those come
  last, in the products file's order and then by date, and are never joined to a row that the file
  already had.
- The corrected file keeps the columns, the rows' order, the header's case and a byte-order mark,
  and drops blank rows. Its cells are trimmed, and quoted only for a comma, a quote, a CR or an LF.
  Its rows end in LF, and a line break inside a cell stays as it was.
- `--corrected` exits as the report would. With 3, a line on standard error says that conflicts
  remain. The count of products that weren't compared is printed once the whole file has been
  written, and so never with 2 or 4.
- `--end-in-99` rounds the repairs once they're chosen: a lowered price goes down to the nearest
  amount that ends in .99, and a raised one goes up. One with no such amount stays, as under 0.99 or
  in the last dollar that an amount can have.
- A price also stays unrounded if rounding would take it under its floor, under a worse product, or
  over a better one that isn't an excused lock. That goes by the other product's final price, so
  neighbors that can be rounded together are. Every other repair is rounded, and the report doesn't
  mark those that aren't.
- A rounded repair names the cause that it had, but `its floor` becomes `just above its floor` if
  rounding lifted it. The "Also raise" lines, the mark for a price above the regular one, the total,
  the order and the corrected file go by the rounded price.
