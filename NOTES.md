# Notes

## Open questions about the spec
- **How should an offer be raised above the regular price?** A repair may ask for that, but an
  offers file with such a deal is still refused. So to check the changed files again, the regular
  price has to go up too, which also moves the product's "off" deals in other stretches.

## Rules that must always hold
1. The pairs listed are exactly those that I'd find by comparing every two products by hand, on
   every day of the sale.
2. A missing specification, whether blank or one of the six placeholders, never makes a product
   better or worse than another.
3. A repair is in whole cents, never goes under a floor and never touches a locked offer.
4. Once I apply the repairs, no better product costs less than a worse one.
5. No smaller change would have done.
6. I'm told that no consistent prices exist only when that's true, and am shown the chain of
   products that makes it so.
7. If I give each repaired product its new price, by changing just the offers that the report names
   (or its regular price, if that's named), then no other offer undercuts it in that stretch.

## Other rules
- Products with identical specifications aren't ordered, and a better product may cost the same as a
  worse one.
- Offers don't stack: the lowest price wins. A locked offer shuts out the unlocked ones, even deeper
  ones, and of two locked offers the lower holds.
- A repair may go above the regular price, and the report marks each one that does.
- A lock under its own floor is a conflict, with one product in its chain.
- A "small" correction has the least total change in cents, and then the lowest prices.
- The sale runs from the first day of any offer to the last. Days within it that have no offer are
  checked too, at regular prices. An offers file with no offers is refused.
- A deal for less than nothing, or for more than the regular price, is refused, as is an offer for
  an unknown product or one that ends before it starts.
- Of two equal offers for a product, the one that comes first in the file sets its price.
- A repair may change a product that has no offer. An unlocked price under its floor is raised even
  if it's in no pair.
- Each locked offer that conflicts gets one chain, which leads to the highest floor or lock at or
  below it. The chain is shown whole, even where it shares links with another.
- A products column with no +, - or = is refused, so that no specification is left out by mistake.
  At least one has to be + or -. Extra columns in the offers file are ignored, though no two columns
  can have one name.
- Product names must differ, are case-sensitive, and like promotion names can't be blank or hold
  control characters. Column names, deals, yes and no ignore ASCII case.
- Labels in a = column match if they read the same: case in any alphabet, how an accent is stored,
  the kind and number of spaces between words, and invisible characters don't count. Accents do, and
  13 isn't 13.0. A label of only invisible characters is refused.
- Spaces around a cell are ignored, including no-break and zero-width ones, so a cell of only spaces
  is blank. Below the header, a row with a blank in every column is ignored too. One that has a
  placeholder but no name is refused.
- Before the "off" of a deal, any run of those spaces counts as one. There has to be at least one.
- A file with only CR line endings, or with a row of empty cells above its header, is refused.
- Only the first mistake is reported, with its file and line.
- Pairs are listed from the cheapest worse product up, and repairs from the dearest new price down.
