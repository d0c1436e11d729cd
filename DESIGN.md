# Design
This page is for someone who's going to change the program. README.md says what it does, and
NOTES.md has the rest of its rules.

## The way through the code
1. src/main.stet reads the options and the two files, and gives the warnings and the exit code.
   src/catalog.stet reads the products, and src/offers.stet reads the offers.
2. `output.write` is all the rest of the program, and is what both main and the tests run. It starts
   by putting the products and their offers on shelves (src/ranges.stet).
3. `survey.walk` goes through the stretches. For each, `Shelf.review` finds one shelf's pairs,
   conflicts and proposed prices, and its claims are the program's main rules. The walk then decides
   whether the proposals stand, since a conflict on one shelf can withhold them all.
4. src/findings.stet and src/report.stet put that into words. Or else src/fixes.stet gathers it by
   product, and src/corrected.stet applies it to the rows of the offers file.

## Words
The products are grouped like this.

| Word | Means |
|-|-|
| stock | Any products, kept as a list for each column. |
| range | The products that match in every `=` column. Only they can be better than each other. |
| shelf | What one core reviews at a time: one large range or several small ones, with their offers. |
| lineup | A shelf's stock, sorted so that better products come later, and ready to be compared. |

A cell goes through these forms on its way to being compared. The example is a column `ram_gb+`
whose cells are 16, blank, 8 and 32.

| Word | Means | Example |
|-|-|-|
| specification | A column of the products file, and the way that it's compared. | `ram_gb+` |
| score | A cell's number in millionths, reversed if less is better, or its label's number. | 16, none, 8 and 32 million |
| level | One of the column's different scores, in rising order. | 8, 16 and 32 million |
| rank | The place of a product's level, counted from 1, or 0 if it's missing. | 2, 0, 1, 3 |
| respect | One specification's levels and ranks. A lineup ranks a `=` column both ways, as two. | the two rows above |
| grade | A rank in one byte, counted from its shelf's lowest. Past 256, ranks share grades. | 1, unused, 0, 2 |

A *promotion* is the name, dates and lock that many rows of the offers file share. An *offer* is
one row's product, price and promotion. A *tag* is a product's price on one day and where that
came from, and its *terms* are that price, its lock and its floor.

## Why it's fast
Just writing the bytes of a large report takes much of the run's time, and only one core can do it.
So the design is to have the others keep that one supplied.

- **Reading.** Large files are read in slabs on all cores (src/slabs.stet). A pipe, a mistake, or a
  quoted line break where two slabs meet, makes it read the file whole.
- **Shelves.** Products of different ranges are never compared, so each shelf is reviewed by
  itself, on any core (src/ranges.stet).
- **Comparing.** Each grade of each specification has a bit for every product that reaches it, and
  vector code ANDs those to compare one product with 512 at a time (src/sieves.stet and
  src/sweep.stet). That's done afresh for each stretch, so the time grows with the square of a
  shelf's size.
- **Repairing.** One matching is kept up as the price falls (src/fit.stet). Its searches go first
  where they've failed least often. That has kept them short in every shape that was tried, but no
  bound is proved. A second pass over the stretch's offers finds those that a raise has to lift
  (src/undercuts.stet).
- **Rounding.** `--end-in-99` takes three more passes over each shelf: two to find the prices that
  have to stay, and one to check (src/rounding.stet). That can double a run's time, but
  needs about the same memory.
- **Printing.** One core copies ready-made texts into lines while the others check the next stretch
  (src/printer.stet). Memory grows with the products, the offers and the pairs of the two to six
  stretches that are under way. Their pairs are kept as words of up to 32 each, but their chains are
  kept whole, as text. So a stretch with conflicts needs somewhat more memory than they take to
  print.
- **Correcting.** The offers file is read whole and kept, as are the repairs of all the stretches
  (src/fixes.stet). Only the ends of each conflict are worked out. One core then writes the rows
  (src/corrected.stet).

## Claims and tests
`stet prove --list-claims -v` lists the claims, including smaller ones that README.md leaves out.

The src/main*.tests files run the real main, and a module's other tests are beside it.
src/samples.tests draws inputs for them, and src/runs.tests runs `output.write` on two texts. The
scripts in test/ try the built program on large inputs, on pipes and on README.md's example.

src/plain.tests and src/plain_files.tests are a plain, slow version of the whole program. Like the
spec functions, they repeat the code on purpose, and mustn't be merged with it.
