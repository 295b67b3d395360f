// What a formula's file means, in exact fractions and in the README's words. It knows nothing of
// steps or lines, and it's only for claims. Keep it apart from the translator, which it judges.
import ./ratio { Ratio }
import ./syntax { Tier }

// What a chart or a set of brackets gives for an amount.
pub spec fn look_up(tiers: [Tier], amount: Ratio) -> Ratio {
  last = tiers.last() else return ratio.of(0)
  below = tiers[..tiers.size - 1]
  start = ratio.of(last.start)
  tax_above = amount.minus(start).larger(ratio.of(0)).times(ratio.of(last.rate else 0))

  // With marginal rates, the part up to this bracket's start is taxed by the brackets below.
  fixed = last.amount else return look_up(below, amount.smaller(start)).plus(tax_above)
  if amount.is_below(start) and not below.is_empty() { return look_up(below, amount) }
  ratio.of(fixed).plus(tax_above)
}
