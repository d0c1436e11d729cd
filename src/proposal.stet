// What's proposed for one shelf on one day: the smallest repair, as the user's options finish it.
import ./lineup { Lineup }
import ./policy { Policy }
import ./repair { Repair }
import ./rounding { is_rounding }
import ./sale { Offer }
import ./stock { Stock }
import ./terms { Terms, fits_around }
import ./undercuts { are_by_product_and_price }

pub type Proposal {
  pub readonly least: Repair,             // the smallest repair, in which each change has its cause
  pub readonly prices: List<Int>,         // each product's final price
  pub readonly also_raised: List<Offer>,  // the offers to raise, besides those that set the tags
}
  claim are_by_product_and_price(@also_raised)

pub fn Proposal.new(
  take least: Repair,
  take prices: List<Int>,
  take also_raised: List<Offer>,
) -> Proposal {
  proved require are_by_product_and_price(also_raised)

  Proposal { least, prices, also_raised }
}

// The final prices are the least repair's own, unless the policy asks for them to be rounded.
pub spec fn are_final(
  stock: Stock,
  terms: [Terms],
  least: Repair,
  policy: Policy,
  prices: [Int],
) -> Bool {
  if policy.ends_in_99 { is_rounding(stock, terms, least, prices) } else { prices == least.prices }
}

// A repaired price has moved on by 0.99 at most, and one that has no repair hasn't moved at all.
pub spec fn Proposal.is_near_least(self, terms: [Terms]) -> Bool {
  @prices.size == terms.size and @least.prices.size == terms.size and every p, own in terms {
    (@prices[p] - @least.prices[p]).abs() <= if @least.prices[p] == own.price { 0 } else { 99 }
  }
}

pub fn final_prices(lineup: Lineup, terms: [Terms], least: Repair, policy: Policy) -> List<Int> {
  proved require fits_around(lineup.stock, terms, least.excused, least.prices)
  claim fits_around(lineup.stock, terms, least.excused, result)
  claim are_final(lineup.stock, terms, least, policy, result)

  if policy.ends_in_99 { rounding.end_in_99(lineup, terms, least) } else { least.prices }
}
