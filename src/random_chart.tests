// Makes up charts and brackets, and says what each gives for an amount, in the README's words.
import random
import ./fraction { Fraction, whole }

pub type Style = steps | marginal | tariff

data Row { start: Text, amount: Text, rate: Text }
pub type Table { style: Style, rows: List<Row> }

// Most of these starts are also figures that the taxpayers give.
const starts: List<Text> = ["0.5", "1", "2.25", "3", "12.5", "99.99", "100", "1,000"]
const amounts: List<Text> = ["0", "0.01", "0.025", "7", "14.32", "20"]
const rates: List<Text> = ["0", "1.92", "6.4", "10", "21.36", "35"]  // in percent

// No start or rate has more decimals than these.
pub const start_places = 2
pub const rate_places = 4

pub fn make(edit rng: random.Rng, style: Style) -> Table {
  first: Text = if rng.below(2) == 0 { "0" } else { "0.01" }
  rows = ([first] + starts.filter(_ => rng.below(5) < 2)).map(start => Row {
    start,
    amount: amounts[rng.below(amounts.size)],
    rate: rates[rng.below(rates.size)],
  })

  Table { style, rows }
}

pub fn Table.statement(self, name: Str, label: Str) -> Text {
  rows = @rows.map(row => match @style {
    :steps => "from {row.start}: {row.amount}"
    :marginal => "from {row.start}: {row.rate}%"
    :tariff => "from {row.start}: {row.amount} + {row.rate}%"
  })

  "{if @style is :steps { "chart" } else { "brackets" }} {name} \"{label}\" {rows.join(" ")}"
}

// The amounts at which one row ends and the next begins.
pub fn Table.edges(self) -> List<Fraction> { @rows[1..].map(row => fraction.of(row.start)) }

pub fn Table.value(self, x: Fraction) -> Fraction {
  row = @rows.last_where(above => x.compare(fraction.of(above.start)) >= 0) else @rows[0]
  match @style {
    :steps => fraction.of(row.amount)
    :tariff => fraction.of(row.amount).plus(row.tax_on(x))
    :marginal => {
      // Each rate applies to the part of the amount that's inside its own bracket.
      var total = whole(0)
      for at, bracket in @rows {
        top = @rows.get(at + 1).map(next => x.smaller(fraction.of(next.start))) else x
        total = total.plus(bracket.tax_on(top))
      }

      total
    }
  }
}

fn Row.tax_on(self, x: Fraction) -> Fraction {
  rate = fraction.of(@rate).times(fraction.of("0.01"))
  x.minus(fraction.of(@start)).larger(whole(0)).times(rate)
}
