// The lemmas behind the claims in translate.stet.
part of translate

// Each row states its tier, with a missing amount filled in from the row before it.
spec fn states_tiers(rows: [Row], tiers: [Tier]) -> Bool {
  rows.size <= tiers.size and every at, row in rows {
    row.start == tiers[at].start
      and row.rate == (tiers[at].rate else 0)
      and match tiers[at].amount {
        some(amount) => row.amount == amount
        none => row.amount * number.one == if at == 0 { 0 } else { tax_in(rows[at - 1], row.start) }
      }
  }
}

// A row's tax on an amount, with twice a Number's decimals.
spec fn tax_in(row: Row, amount: Int) -> Int {
  max(amount - row.start, 0) * row.rate + row.amount * number.one
}

spec fn is_made_from(chart: Chart, tiers: [Tier]) -> Bool {
  opaque

  chart.rows.size == tiers.size
    and states_tiers(chart.rows, tiers)
    and (chart.has_rates or every row in chart.rows { row.rate == 0 })
}

// The row for an amount, among the first `count`.
spec fn row_among(chart: Chart, count: Int, amount: Int) -> Int {
  require 1 <= count <= chart.rows.size
  claim 0 <= result < count
  claim result == 0 or chart.rows[result].start <= amount
  claim result == count - 1 or amount < chart.rows[result + 1].start

  if count > 1 and amount < chart.rows[count - 1].start {
    row_among(chart, count - 1, amount)
  } else {
    count - 1
  }
}

proof fn first_rows_mean_tiers(chart: Chart, tiers: [Tier], count: Int, units: Int, amount: Ratio) {
  require states_tiers(chart.rows, tiers),
    1 <= count <= chart.rows.size,
    ratio.of(units).is_same(amount)
  decreases count
  claim ratio.of_product(tax_in(chart.rows[row_among(chart, count, units)], units))
    .is_same(meaning.look_up(tiers[..count], amount))

  row = chart.rows[count - 1]
  below = tiers[..count - 1]
  start = ratio.of(row.start)
  prove tiers[..count][..count - 1] == below
  excess = max(units - row.start, 0)
  tax_above = amount.minus(start).larger(ratio.of(0)).times(ratio.of(row.rate))
  prove ratio.of_product(excess * row.rate).is_same(tax_above) by {
    ratio.same_differences(units, amount, row.start, start)
    ratio.same_order(units - row.start, amount.minus(start), 0, ratio.of(0))
    ratio.same_products(
      ratio.of(excess),
      amount.minus(start).larger(ratio.of(0)),
      ratio.of(row.rate),
      ratio.of(row.rate),
    )
  }

  ratio.same_order(units, amount, row.start, start)
  if tiers[count - 1].amount is some(fixed) {
    if count > 1 {
      first_rows_mean_tiers(chart, tiers, count - 1, units, amount)
    }

    ratio.same_sums(
      fixed * number.one,
      ratio.of(fixed),
      excess * row.rate,
      tax_above,
      number.one * number.one,
    )
  } else {
    capped = min(units, row.start)
    if count > 1 {
      first_rows_mean_tiers(chart, tiers, count - 1, capped, amount.smaller(start))
    }

    tax_below = if count > 1 {
      tax_in(chart.rows[row_among(chart, count - 1, capped)], capped)
    } else {
      0
    }

    prove tax_in(chart.rows[row_among(chart, count, units)], units) == tax_below + excess * row.rate
    ratio.same_sums(
      tax_below,
      meaning.look_up(below, amount.smaller(start)),
      excess * row.rate,
      tax_above,
      number.one * number.one,
    )
  }
}

// A chart gives what its tiers mean, for every amount.
pub proof fn chart_means_tiers(chart: Chart, tiers: [Tier], units: Int, amount: Ratio) {
  require is_made_from(chart, tiers), ratio.of(units).is_same(amount)
  claim chart.exact(units).is_same(meaning.look_up(tiers, amount))

  first_rows_mean_tiers(chart, tiers, chart.rows.size, units, amount)
  row = row_among(chart, chart.rows.size, units)
  prove every column: Column {
    chart.cell_for(units, column, 0) == chart.rows[row].cell(column)
  } by {
    chart.cell_is_in_its_row(units, column, row, 0)
  }

  prove chart.exact(units) == ratio.of_product(tax_in(chart.rows[row], units))
  prove tiers[..chart.rows.size] == tiers
}
