# holiday-prices

During a sale, overlapping promotions can leave a plainly better product cheaper than a worse one.
This command finds those upside-down pairs, and proposes the smallest price changes that put them in
order. It reads a file of products and a file of offers, and changes neither. It prints a report, or
else a corrected copy of the offers file.

## An example
First build the program, in this folder.

    stet build -o tmp/holiday-prices

The products file gives each product's regular price and its *floor*, which is the least that it may
be sold for. The other columns are specifications. A `+` means that more is better, and a `-` that
less is. Products are only compared if they match in every `=` column, and those that do are called
a *range*.

```console
$ cat example/products.csv
product,price,floor,screen+,ram_gb+,disk_gb+,kg-,os=
Air 13,799.00,620.00,13.3,8,256,1.3,Linux
Plus 14,899.00,640.00,14,16,512,1.3,Linux
Pro 15,1099.00,600.00,15.6,32,1024,1.3,Linux
Slate 13,949.00,700.00,13.3,8,256,1.3,Windows
Flex 14,749.00,500.00,14,16,,1.2,Linux
```

The offers file has a row for each deal on each product. A *locked* offer is one whose price mustn't
be changed, perhaps because it has been advertised.

```console
$ cat example/offers.csv
promotion,product,from,to,deal,locked
Holiday,Air 13,2027-11-22,2027-11-29,50 off,no
Holiday,Plus 14,2027-11-22,2027-11-29,10% off,no
Holiday,Pro 15,2027-11-22,2027-11-29,15% off,no
Black Friday,Pro 15,2027-11-26,2027-11-28,729.00,yes
Cyber Monday,Pro 15,2027-11-29,2027-11-29,629.00,yes
Flash,Slate 13,2027-11-26,2027-11-28,30% off,no
Members,Slate 13,2027-11-26,2027-11-28,689.00,no
```

The report has a section for each *stretch* of the sale, which is a run of days in which no offer
starts or ends. It calls a proposed change of price a *repair*.

```console
$ tmp/holiday-prices example/products.csv example/offers.csv
Not compared, since a specification is missing: Flex 14
2027-11-22 to 2027-11-25
  Prices are in order.
2027-11-26 to 2027-11-28
  Upside down: Pro 15 at 729.00 (Black Friday, locked) is better than Air 13 at 749.00 (Holiday)
  Upside down: Pro 15 at 729.00 (Black Friday, locked) is better than Plus 14 at 809.10 (Holiday)
  Repair: lower Plus 14 at 809.10 (Holiday) to 729.00, to cost no more than Pro 15
  Repair: lower Air 13 at 749.00 (Holiday) to 729.00, to cost no more than Plus 14
  Repair: raise Slate 13 at 664.30 (Flash) to 700.00, its floor
    Also raise Members from 689.00 to 700.00
  3 repairs, moving prices by 135.80 in all.
2027-11-29
  Upside down: Pro 15 at 629.00 (Cyber Monday, locked) is better than Air 13 at 749.00 (Holiday)
  Upside down: Pro 15 at 629.00 (Cyber Monday, locked) is better than Plus 14 at 809.10 (Holiday)
  Conflict: Pro 15 at 629.00 (Cyber Monday, locked) can't cost less than 640.00, because
    Pro 15 is better than Plus 14
    Plus 14 has a floor of 640.00
  No consistent prices exist, so no repair is proposed.
```

From the 26th, Pro 15 is locked under two worse laptops, so they have to come down. Slate 13 is in
another range, but its Flash price is under its floor. Its Members offer has to be raised too, or
that would take over. The 29th has a *conflict*, since no prices can keep to both Pro 15's lock and
Plus 14's floor. The report shows the *chain* of products that leads from one to the other.

To apply the repairs, add `--corrected`. **Send the output to a new file,** since the shell would
empty the old one before it was read. Two warnings say what's left for you to look at.

```console
$ tmp/holiday-prices --corrected example/products.csv example/offers.csv > tmp/corrected.csv
holiday-prices: 1 product not compared. Run without --corrected to see which.
holiday-prices: conflicts remain. Run without --corrected to see them.
$ cat tmp/corrected.csv
promotion,product,from,to,deal,locked
Holiday,Air 13,2027-11-22,2027-11-25,50 off,no
Holiday,Air 13,2027-11-26,2027-11-28,729.00,no
Holiday,Air 13,2027-11-29,2027-11-29,50 off,no
Holiday,Plus 14,2027-11-22,2027-11-25,10% off,no
Holiday,Plus 14,2027-11-26,2027-11-28,729.00,no
Holiday,Plus 14,2027-11-29,2027-11-29,10% off,no
Holiday,Pro 15,2027-11-22,2027-11-29,15% off,no
Black Friday,Pro 15,2027-11-26,2027-11-28,729.00,yes
Cyber Monday,Pro 15,2027-11-29,2027-11-29,629.00,yes
Flash,Slate 13,2027-11-26,2027-11-28,700.00,no
Members,Slate 13,2027-11-26,2027-11-28,700.00,no
```

| Exit code | Means |
|-|-|
| 0 | All the prices are in order. |
| 1 | Repairs are proposed. |
| 2 | A file or an option is bad. |
| 3 | Some stretch has a conflict. |
| 4 | The output couldn't be written. |
| 141 | The output's reader went away, as with `head`. Nothing more is printed. |

## Writing your own files
Both files are CSV with a header row, and their columns can be in any order.

**The products file** has `product`, `price`, `floor` (0 for none) and the specifications. A `+` or
`-` column holds numbers with up to 6 decimal places, or else `yes` and `no`. A `=` column holds
labels, which can be any text.

One product is better than another if it's at least as good in every specification, and better in
one. It may cost the same as the worse one, but no less. A product with a missing specification is
compared with nothing, though its floor still holds. So give products with different specifications,
such as laptops and televisions, files of their own.

**The offers file** has `promotion`, `product`, `from` and `to` (both days included), `deal` and
`locked` (`yes`, `no` or blank). A deal is like `15% off`, `50.00 off` or `799.00`, or for a price
above the regular one, `raised to 850.00`. **A deal of `15` is a price of 15.00,** and not 15% off.

Offers don't stack. The lowest locked one that's running sets the price, or else the lowest unlocked
one does. A product has its regular price when none of its offers is running.

## Repairs and conflicts
Each stretch is repaired by itself, with the least total change that puts every pair in order. If
there's a tie, the lower prices are proposed. Each repair names the floor or the product that forced
it. Under a raise, there's an "Also raise" line for every other row of the offers file that runs in
the stretch and has that product under its new price. The cheapest is first, and equal ones are in
file order.

A locked price conflicts if it's under its own floor, or under a worse product's floor or lock. Each
such lock gets its whole chain. The stretch then gets no repairs in any range, unless you excuse
conflicts.

## Options
The three options work alone or together, and don't change the exit code.

### --corrected
This prints the offers file with the report's repairs applied, in place of the report. A row that
sets a repaired price, or has an "Also raise" line, is split around the repaired days. A repair of a
regular price adds a `Price repair` row at the end. A stretch with no proposed repair stays as it
was.

One warning on standard error counts any products that weren't compared. **The exit code may still
be 0.** A second says if any stretch has a conflict, excused or not.

### --excuse-conflicts
This repairs a stretch around its conflicts, by excusing every lock that has a chain. An excused
lock keeps its price, which may be under its floor and under worse products' prices. Its floor binds
no repair, though another lock's chain may still end there. A better product that isn't excused has
to cost at least as much as the lock does. Any repairs come after the chains, but the example's last
day needs none.

```console
$ tmp/holiday-prices --excuse-conflicts example/products.csv example/offers.csv | tail -n 2
  No consistent prices exist, so these locks are excused.
  Other prices are in order.
```

### --end-in-99
This chooses the same repairs, and then rounds them. A lowered price goes on down to the nearest
amount that ends in .99, and a raised one goes on up. Each repair names the same cause. The rest of
the report and the corrected file go by the rounded prices.

```console
$ tmp/holiday-prices --end-in-99 example/products.csv example/offers.csv | grep -F .99
  Repair: lower Plus 14 at 809.10 (Holiday) to 728.99, to cost no more than Pro 15
  Repair: lower Air 13 at 749.00 (Holiday) to 728.99, to cost no more than Plus 14
  Repair: raise Slate 13 at 664.30 (Flash) to 700.99, just above its floor
    Also raise Members from 689.00 to 700.99
```

A price stays unrounded if it has no such amount to go to, as when it's lowered to 0.50. **It also
stays if rounding would take it under its floor, or turn a pair upside down.** So one that's lowered
to 640.50 stays there if its floor is 640.00, as does one that's raised to 800.00 under a better
product at 800.50. A better product that's an excused lock doesn't stop it.

## How cells are read
**An amount** is a price, a floor or part of a deal, and is in whole cents. It's just digits, with
at most one point, and never exactly three digits after it. So `15`, `5.`, `.5` and `799.0000` are
amounts, but `1.200`, `1,200`, `+50`, `-0` and `1e3` are mistakes. That rule isn't for percentages
or specifications.

**A specification is missing** if its cell is blank, or is just one of the placeholders `N/A`,
`#N/A`, `unknown`, `TBD`, `?` and `-`, in either case. So is any label that reads the same as one of
those. `NA` and `none` are labels, and -1 is a number.

**A `+` or `-` column holds one kind of cell.** Its first that isn't missing decides, for all
ranges, between numbers and `yes` or `no`. A cell of the other kind is a mistake, even 0 or 1.

**In a label,** the marks on each of these lines read the same:
- `'` and U+2018, U+2019, U+02BC and U+2032
- `"` and U+201C, U+201D and U+2033
- `-` and U+2010 to U+2015, and U+2212

So `Men's` matches `Men’s`, and a label that's just `—` is missing. Other look-alikes differ, as do
`wi-fi` and `wifi`, and `NULL` or `#VALUE!` is a label like any other.

## How far it can be trusted
The proofs cover the middle of the job, from the numbers that were read to each range's pairs,
repairs and conflicts for a day. They say nothing of a run that stops with an internal error.

**These rules are proved.**
- The stretches have each day of the sale once, and a day's prices follow the rule for offers above.
- The pairs found are exactly those that a plain comparison of every two products finds, each once.
- A product with a missing specification is never better or worse than another, and just those
  products are picked out as not compared.
- A conflict is found only if no consistent prices exist. Its range is repaired only if you excuse
  conflicts, and then just the locks that were found to conflict are excused.
- A raise finds just the other running offers that would undercut it.
- Given its product's repairs in date order, a corrected row undercuts none of them, gets no other
  new price, and keeps each of its days.
- Repairs are rounded only if you ask, as described above, and by 0.99 at most.
- A percentage comes off to the cent, rounded in the customer's favor. No deal is accepted for more
  than the regular price, unless it's read as `raised to` that price.

**These rules are checked on every run,** since the searches behind them aren't proved. The program
stops if a check fails, and it's proved that whatever passes keeps the rule.
- A repair, rounded or not, changes no locked price. It keeps to every floor and leaves no pair
  upside down, except that an excused lock may stay under its floor and under worse products.
- Before it's rounded, a repair moves the fewest cents that could do that.
- Each link of a chain holds by the plain comparison.

**Nearly all the rest is only tested.**
- Tests cover reading the files and options, and matching offers to their products.
- It's tested that the checks pass, that a tie gets the lowest prices, that every conflicting
  lock gets a chain with no step skipped, and that each repair names the right cause.
- **The report and the corrected file themselves are only tested,** with their warnings and exit
  codes. The report is compared byte for byte with that of a plain, slow version of the program. The
  corrected file is compared with one that's made by following that report, and is also read back.

## Speed
These times are from a shared four-core Xeon with AVX-512, with all the output written to a file.
The large sale has 50,000 products in 20 ranges, 200,000 offers and 33 stretches, and
test/holiday_sale.awk writes it.

| Job | Output | Time | Memory |
|-|-|-|-|
| The example | 1 KB | 2 ms | 3 MB |
| The large sale, with 2.7 million pairs | 342 MB | 0.11 s | 36 MB |
| The large sale on one core | 342 MB | 0.4 s | 28 MB |
| The large sale with `--end-in-99` | 342 MB | 0.16 s | 36 MB |
| The large sale with `--corrected --excuse-conflicts` | 28 MB | 0.25 s | 60 MB |
| The large sale as one range, with 55 million pairs | 6 GB | 2.5 s | 210 MB |
| Correcting a day of one range of 50,000, at unrelated prices | 3 MB | 2.4 s | 660 MB |
| Twelve such days | 3 MB | 9 s | 1.9 GB |
| One floor under 8,000 locked products, each better than the last | 1 GB | 2 s | 1.4 GB |

The time grows with the square of a range's size. As the last job shows, so can the report and the
memory, since each conflicting lock gets its whole chain.

NOTES.md has the finer rules, and DESIGN.md explains the code to a programmer.
