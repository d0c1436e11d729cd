# holiday-prices

Finds sale prices where a plainly better product costs less than a worse one, and proposes the
smallest corrections, for each stretch of a sale. It only reads its two files, and prints a report
or a corrected offers file.

    stet build -o tmp/holiday-prices
    tmp/holiday-prices example/products.csv example/offers.csv

```
Not compared, since a specification is missing: Flex 14
2027-11-22 to 2027-11-25
  Prices are in order.
2027-11-26 to 2027-11-28
  Upside down: Pro 15 at 729.00 (Black Friday, locked) is better than Air 13 at 749.00 (Holiday)
  Upside down: Pro 15 at 729.00 (Black Friday, locked) is better than Plus 14 at 809.10 (Holiday)
  Repair: lower Plus 14 at 809.10 (Holiday) to 729.00, to cost no more than Pro 15
  Repair: lower Air 13 at 749.00 (Holiday) to 729.00, to cost no more than Plus 14
  2 repairs, moving prices by 100.10 in all.
2027-11-29
  Upside down: Pro 15 at 629.00 (Cyber Monday, locked) is better than Air 13 at 749.00 (Holiday)
  Upside down: Pro 15 at 629.00 (Cyber Monday, locked) is better than Plus 14 at 809.10 (Holiday)
  Conflict: Pro 15 at 629.00 (Cyber Monday, locked) can't cost less than 640.00, because
    Pro 15 is better than Plus 14
    Plus 14 has a floor of 640.00
  No consistent prices exist, so no repair is proposed.
```

It exits with 0 if all prices are in order, 1 if it proposes repairs, 2 for bad input, 3 if some
stretch has no consistent prices, and 4 if the report couldn't be written. If its reader goes
away, as with `| head`, it ends quietly with 141. The options `--excuse-conflicts`, `--corrected`
and `--end-in-99` work alone or together, and don't change the exit code.

## The files
Both are CSV with a header row, and the columns can be in any order.

An amount, whether it's a price, a floor or part of a deal, is in whole cents. It's just digits,
with at most one point, and never exactly three digits after it. So `15`, `5.`, `.5` and `799.0000`
are amounts, but `1.200`, `1,200`, `+50`, `-0` and `1e3` are mistakes. That rule isn't for
percentages or specifications.

**Products** has `product`, its regular `price`, its `floor` (0 for none), and a column for each
specification, whose last character says how it's compared.

| Column | Means | Cells |
|-|-|-|
| `ram_gb+` | more is better | numbers with up to 6 decimal places, or else `yes` and `no` |
| `kg-` | less is better | the same |
| `os=` | products are compared only if this matches | any text |

One product is better than another if it's at least as good in every specification, and better in
one. A product with a missing specification is compared with nothing, though its floor still holds.
So give ranges with different specifications, such as laptops and televisions, files of their own.

A specification is missing if its cell is blank, or is just `N/A`, `#N/A`, `unknown`, `TBD`, `?` or
`-`, in either case. In a `=` column, so is any label that reads the same as one of those. `NA` and
`none` are labels, and -1 is a number.

In a label, the marks on each of these lines read the same:
- `'` and U+2018, U+2019, U+02BC and U+2032
- `"` and U+201C, U+201D and U+2033
- `-` and U+2010 to U+2015, and U+2212

So `Men's` matches `Men’s`, and a label that's just `—` is missing. **Other look-alikes differ,** as
do `wi-fi` and `wifi`, and `NULL` or `#VALUE!` is a label like any other.

The first cell of a `+` or `-` column that isn't missing decides, for all ranges, whether it holds
numbers or `yes` and `no`. A cell of the other kind is a mistake, even if it's 0 or 1.

**Offers** has `promotion`, `product`, `from` and `to` (both days included), `deal` and `locked`
(`yes`, `no` or blank). A deal is like `15% off`, `50.00 off` or `799.00`, or for a price above the
regular one, `raised to 850.00`. Offers don't stack: the lowest locked one that's running sets the
price, or else the lowest unlocked one. **A deal of `15` is a price of 15.00,** and not 15% off.

## The repairs
A stretch is a run of days in which no offer starts or ends. Each is repaired by itself, with the
least total change that puts every pair in order, and where there's a tie, with the lower prices.
Each repair names the floor or the neighbor that forced it. If a locked price is under a floor or
another lock further down the range, the chain between them is shown, and that stretch gets no
repairs unless conflicts are excused. Each conflicting lock gets its whole chain, so at worst, the
report and memory grow with the square of a range's size. One floor under 8,000 locked products,
each better than the last, prints 1 GB and needs 1.3 GB.

Under each raise is a line for every other row of the offers file that runs in the stretch and has
that product under its new price, since it would otherwise take over. The cheapest is first, and
equal ones are in file order.

```
  Repair: raise Pro at 700.00 (Flash) to 800.00, to cost no less than Air
    Also raise Holiday from 750.00 to 800.00
```

## Excusing conflicts
`--excuse-conflicts` repairs a stretch around the locks that have chains. Each of those keeps its
price, which may be under its floor and under worse products' prices. Its floor binds nothing, but
a better product that isn't excused still has to cost at least as much as it does. The repairs come
after the chains, so the example's report would end:

```
  No consistent prices exist, so these locks are excused.
  Other prices are in order.
```

## A corrected offers file
`--corrected` prints the offers file with the report's repairs applied, in place of the report. Send
it to a new file, since the shell would empty the old one before it was read.

    tmp/holiday-prices --corrected example/products.csv example/offers.csv > tmp/corrected.csv

A row that sets a repaired price, or has an "Also raise" line, is split around the repaired days:

```
Holiday,Air 13,2027-11-22,2027-11-25,50 off,no
Holiday,Air 13,2027-11-26,2027-11-28,729.00,no
Holiday,Air 13,2027-11-29,2027-11-29,50 off,no
```

A repair of a regular price adds a `Price repair` row at the end. A stretch with no proposed repair
stays as it was. If any has a conflict, excused or not, a line on standard error says so. Before
that, one line counts any products that the report would list as "Not compared". **It doesn't change
the exit code,** which may still be 0.

```
holiday-prices: 2 products not compared. Run without --corrected to see which.
```

## Prices that end in .99
`--end-in-99` chooses the same repairs, and then rounds them. A lowered price goes on down to the
nearest amount that ends in .99, and a raised one goes on up, so neither moves by more than 0.99.
Each repair names the same cause. The rest of the report and the corrected file go by the rounded
prices.

```
  Repair: raise Slate at 600.00 (Flash) to 640.99, just above its floor
  Repair: lower Air at 700.00 (regular price) to 639.99, to cost no more than Pro
```

A price stays unrounded if it has no such amount to go to, as when it's lowered to 0.50. **It also
stays if rounding would take it under its floor, or turn a pair upside down.** So one that's lowered
to 640.50 stays there if its floor is 640.00, as does one that's raised to 800.00 under a better
product at 800.50. A better product that's an excused lock doesn't stop it.

## How far it can be trusted
The proofs and checks start from the numbers that were read from the files. They stop at each
range's pairs, repair and chains for a day (`Shelf.review` in src/shelf.stet), and at the new prices
for one row of the offers file. A range is the products that match in every `=` column. **The report
and the corrected file that are made from those are only tested,** as is most of the reading. The
proofs say nothing of a run that panics.

**Proved**
- The pairs found are exactly those that a plain comparison of every two products finds upside down
  at the day's prices, each one once.
- A product with a missing specification is never better or worse than another. No two products are
  each better than the other, and "better" carries along a chain.
- A specification is missing just if its cell is blank or a placeholder, or is a label that reads
  like one. The others are compared by the values that were read, in reverse where less is better.
- `--corrected` counts just the products with a missing specification as not compared. That the
  count is printed is only tested.
- Splitting the products into ranges puts each in just one, with its own price and floor. It changes
  no comparison, and never parts a better product from a worse one.
- The stretches have each day of the sale once, and all the days of one have the same offers.
- A product's price for a day is that of its lowest locked offer that's running, or else its lowest
  unlocked one, or else its regular price.
- A raise finds every other running offer that would undercut the new price, each once and the
  cheapest first, and no others.
- Nothing is read as an amount unless it's just digits, with at most one point, and not exactly
  three digits after it. That every price, floor and deal is read that way, and to the right number
  of cents, is only tested.
- A percentage comes off to the cent, rounded in the customer's favor.
- No deal is accepted for more than the regular price, unless it's read as `raised to` that price.
- A range with a conflict is repaired only with `--excuse-conflicts`, and then the excused locks are
  exactly those that have chains.
- Repairs are rounded only with `--end-in-99`. That moves a repaired price by 0.99 at most, and
  changes no other price.
- With it, each repair goes on to the next amount that ends in .99. It stays only if there's none,
  or if its floor or the final price of a better or worse product rules that amount out.
- A corrected row has the repaired price on each day that it would have undercut it, and never gets
  a price that wasn't proposed for that day. That a row is lowered when it should be is only tested.
- A row that's split still has each of its days once, in order, and no two of its pieces could be
  joined.

**Checked on every run.** The searches and one sort aren't proved, so the command checks what they
find, and stops with a panic if that's wrong. It's proved that whatever passes has these properties.
- A repair, rounded or not, leaves every locked price alone, and keeps to every floor but an excused
  lock's.
- It leaves no pair upside down, by the plain comparison, unless the better product is an excused
  lock.
- Before it's rounded, it moves the fewest cents in all that could meet those two rules
  (src/least.stet).
- No repair is applied to a locked row of the offers file.
- Each link of a conflict's chain holds by the plain comparison, and no consistent prices exist.
- Each range is sorted by its specifications, and the sort has lost or repeated no product.

**Only tested**
- That those checks always pass, so that there is a repair or a chain for every stretch.
- Of equally small repairs, the lowest is proposed. Small ranges are tested against trying all
  prices.
- Every locked offer that conflicts gets a chain, which skips no step, and each repair names the
  right cause. Equal offers under a raise are in file order.
- A conflict in one range leaves the whole stretch without repairs, unless conflicts are excused.
- Reading the options, and printing each repair with its price, its wording and the total.
- Reading the files: finding and trimming the cells, reading the columns' marks and the cells'
  numbers, dates, deals and locks, telling which words are placeholders, refusing a column of mixed
  kinds or an offer that ends before it starts, matching names and the labels in `=` columns,
  gathering the cells into columns, and finding the line of a byte that isn't UTF-8.
- Filing every offer under its own product, and keeping each product's name with it.
- Checking every stretch and range, and printing what was found, in order and with the exit code.
  The report, or the first mistake in a file, is compared byte for byte with a plain version of the
  whole program (src/plain.tests), and is also checked against a day-by-day model.
- The corrected file as a whole: gathering each product's repairs, changing just the rows that the
  report names, adding the `Price repair` rows and writing the cells. It's compared byte for byte
  with a file that's made by following the plain version's report (src/corrected.tests). It's also
  read back, to see that it has the proposed prices and the same locks, and needs no more changes.

## Speed
These times are from a shared four-core Xeon with AVX-512, with the report written to a file.
Without AVX-512 the first is about 7% longer. They leave out the "Also raise" lines, which add
about 5% to its time, and 1 MB each to its report and its memory.

| Job | Report | Time | Memory |
|-|-|-|-|
| 50,000 products in 20 ranges, 200,000 offers, 33 stretches | 341 MB | 0.10 to 0.15 s | 34 MB |
| The same on one core | 341 MB | 0.4 s | 26 MB |
| The same on four, with `--corrected --excuse-conflicts` | 28 MB | 0.4 s | 62 MB |
| 50,000 products in one range, with 20 million pairs in all | 2.2 GB | 0.9 s | 130 MB |
| 50,000 products at random prices, in one stretch with 5.5 million pairs | 532 MB | 0.3 s | 81 MB |
| 50,000 with two specifications and unrelated prices, with `--corrected`, for one day | 3 MB | 1.7 s | 660 MB |
| The same for twelve days, three at a time | 3 MB | 8 s | 1.9 GB |
| The example | 1 KB | 1 ms | 3 MB |

test/holiday_sale.awk writes the first of these. DESIGN.md says how the program works.
