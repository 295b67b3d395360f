// Turns a `chart` or `brackets` into a lookup chart, and a call of one into its steps.
part of translate

fn Translator.chart(edit self, statement: Statement, written: Table) -> Chart {
  claim every case: Case {
    if succeeds and @graph.leads_to(case) { is_made_from(result, written.tiers) }
  }

  tiers = written.tiers

  // Official tariffs start at 0.01. Any later start would leave small amounts without a stated row.
  if tiers[0].start > number.unit(2) {
    fail Mistake { at: tiers[0].at, message: "the first row has to be from 0 or from 0.01" }
  }

  var rows = List<Row>()
  for done, tier in tiers {
    invariant rows.size == done

    // The rows so far say what their tiers do, with any missing amounts worked out.
    invariant every case: Case {
      if @graph.leads_to(case) { (old @graph).leads_to(case) and states_tiers(rows, tiers) }
    }

    if rows.last() is some(above) and tier.start <= above.start {
      fail Mistake { at: tier.at, message: "each row has to start above the one before it" }
    }

    if (tier.amount is none) != (tiers[0].amount is none) {
      fail Mistake { at: tier.at, message: "give a fixed amount in every bracket, or in none" }
    }

    amount = tier.amount else @tax_below(tier, rows)
    rows.push(Row { start: tier.start, amount, rate: tier.rate else 0 })
  }

  title = statement.label?.words else panic("the parser requires a chart's label")
  Chart { title, has_rates: written.has_rates, rows }
}

// The fixed amount of a bracket that states only its rate: all the tax of the brackets below it.
fn Translator.tax_below(edit self, tier: Tier, below: [Row]) -> Number {
  proved require if below.last() is some(last) { last.start < tier.start }
  claim every case: Case {
    if succeeds and @graph.leads_to(case) {
      result * number.one == if below.last() is some(last) { tax_in(last, tier.start) } else { 0 }
    }
  }

  last = below.last() else return 0
  width: Number = tier.start - last.start
  tax = @graph.multiply(tier.at, [:fixed(width), :fixed(last.rate)], none)

  // The product isn't rounded, so it's exact.
  prove every case: Case {
    if @graph.leads_to(case) { case.value(tax) * number.one == width * last.rate }
  } by {
    case.product_of_pair(:fixed(width), :fixed(last.rate))
  }

  :fixed(total) = @graph.add_step(tier.at, :add, [tax, :fixed(last.amount)])
    else panic("fixed numbers that aren't negative are worked out")
  total
}

fn Translator.look_up(
  edit self,
  at: Size,
  name: Str,
  arguments: [Expression],
  rounding: Rounding?,
) -> Operand {
  proved require not is_built_in(name)
  claim every case: Case, scope: Scope {
    if succeeds and @is_in(case, scope) {
      case.exact(result).is_same(
        meaning.call(name, arguments, meaning.values(arguments, scope), scope).rounded(rounding)
      )
    }
  }

  :chart(chart) = @named(at, name) else fail Mistake { at, message: "`{name}` isn't a chart" }
  [argument] = arguments else fail Mistake { at, message: "`{name}` takes one amount" }
  base = @amount(argument)
  proof look_up_is_right(chart, name, base, argument, rounding)
  @graph.look_up(at, chart, base, rounding)
}
