# Notes

## Rules that must always hold
1. The pairs listed are exactly those that I'd find by comparing every two products by hand, on
   every day of the sale.
2. A missing specification, whether blank or one of the six placeholders, never makes a product
   better or worse than another.
3. A repair is in whole cents, never goes under a floor and never touches a locked offer.
4. Once I apply the repairs, no better product costs less than a worse one, unless I asked to excuse
   conflicts and the better one is an excused lock.
5. No smaller change would have done, with conflicts excused or not, apart from what `--end-in-99`
   adds by rounding.
6. I'm told that no consistent prices exist only when that's true, and am shown the chain of
   products that makes it so.
7. If I give each repaired product its new price, by changing just the offers that the report names
   (or its regular price, if that's named), then no other offer undercuts it in that stretch.
8. On every day, the corrected file gives each product the price that the report proposes, or else
   the price that it had. No locked row is changed or split.
9. The corrected file is always accepted, and correcting it again with the same options changes
   nothing.
10. `--end-in-99` moves a repaired price by 0.99 at most, and never changes a price that has no
    repair.
11. Whenever a product isn't compared for a missing specification, I'm told, whichever options I
    use.

## Other rules
These are the rules that neither SPEC.md nor README.md gives.

### Reading the files
- A products column with no +, - or = is refused, so that no specification is left out by mistake.
  At least one has to be + or -. Extra columns in the offers file are ignored, though no two columns
  can have one name.
- Product names must differ, are case-sensitive, and like promotion names can't be blank or hold
  control characters. Column names, deals, yes and no ignore ASCII case.
- Labels in a = column match if they read the same: case in any alphabet, how an accent is stored,
  the kind and number of spaces between words, and invisible characters don't count. Accents and
  punctuation do, and 13 isn't 13.0. A label of only invisible characters is refused.
- Spaces around a cell are ignored, including no-break and zero-width ones, so a cell of only spaces
  is blank. A deal needs one or more of those spaces before its "off", and after its "raised" and
  its "to".
- A row with a blank in every column is ignored below the header, and refused above it. A row that
  has a placeholder but no name is refused, as is a file with only CR line endings.
- An offer is refused if its product is unknown, or it ends before it starts. So is a `raised to`
  deal that isn't above the regular price, any other deal that is, and a deal for less than nothing.
  An offers file with no offers is refused too.
- Only the first mistake is reported, with its file and line. A byte that isn't UTF-8 comes ahead of
  its file's other mistakes, and line breaks inside quoted cells count toward its line.

### The report
- The sale runs from the first day of any offer to the last. Days within it that have no offer are
  checked too, at regular prices.
- Of two equal offers for a product, the one that comes first in the file sets its price. A
  `raised to` deal competes like any other offer, and may be locked.
- A repair may change a product that has no offer, and an unlocked price under its floor is raised
  even if it's in no pair. A repair may go above the regular price, and is marked if it does.
- A conflict's chain leads to the highest floor or lock at or below its locked offer. If that's the
  offer's own floor, the chain has one product.
- No product is lowered "to cost no more than" an excused lock.
- Pairs are listed from the cheapest worse product up, and repairs from the dearest new price down.
- Whether rounding would turn a pair upside down goes by the other product's final price, so
  neighbors that can be rounded together are. The report doesn't mark a repair that stays unrounded.
  `its floor` becomes `just above its floor` if rounding lifted the price.

### The corrected file
- A row is split where it stands, in date order, into as few rows as possible.
- There's a `Price repair` row for each run of days at one price. They're in the products file's
  order and then by date, and are never joined to a row that the file already had.
- The file keeps the columns, the rows' order, the header's case and a byte-order mark, and drops
  blank rows. Its cells are trimmed, and quoted only for a comma, a quote, a CR or an LF. Its rows
  end in LF, and a line break inside a cell stays as it was.
- The warnings are printed once the whole file has been written, and so never with exit code 2 or 4.
