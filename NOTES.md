# Notes

## Open questions about the spec
- **Must products with identical specifications cost the same?** Taken as no: "plainly better" needs
  one respect that is strictly better. Nor must a better product cost more; the same price will do.
- **Do overlapping promotions stack?** Taken as no: the lowest price wins. A locked offer shuts out
  the unlocked ones, even deeper ones, and of two locked offers the lower holds.
- **May a repair go above the regular price?** The spec gives floors but no ceilings, so it may. The
  report marks each repair that does.
- **May a locked offer be under its own floor?** Taken as no: that is a conflict with one product in
  its chain. A deliberate loss leader needs a lower floor.
- **What is a "small" correction?** Taken as the least total change in cents, with every product
  counting the same. Of equally small repairs, the one with the lowest prices is proposed.

## Rules that must always hold
1. The pairs listed are exactly those that I'd find by comparing every two products by hand, on
   every day of the sale.
2. A missing specification never makes one product better than another.
3. A repair is in whole cents, never goes under a floor and never touches a locked offer.
4. Once I apply the repairs, no better product costs less than a worse one.
5. No smaller change would have done.
6. I'm told that no consistent prices exist only when that's true, and am shown the chain of
   products that makes it so.
