// A lookup chart. The first row also takes every amount below it, and the last has no end.
import ./number { Number, Places }
import ./ratio { Ratio }

pub data Row { start: Number, amount: Number, rate: Number } where amount >= 0 and rate >= 0
pub type Column = start | rate | amount

// Without rates, it only has the column of amounts.
pub data Chart { title: Text, has_rates: Bool, rows: List<Row> }
  where rows.size > 0 and every later in 1..rows.size { rows[later - 1].start < rows[later].start }

pub fn Row.cell(self, column: Column) -> Number {
  match column {
    :start => @start
    :rate => @rate
    :amount => @amount
  }
}

pub fn Chart.columns(self) -> List<Column> {
  if @has_rates { Column.all } else { [:amount] }
}

// The most decimals that a cell of this column has.
pub fn Chart.places(self, column: Column) -> Places {
  claim every row in @rows { row.cell(column) % number.unit(result) == 0 }

  @rows.map(row => number.places_of(row.cell(column))).max() else panic("a chart has rows")
}

// A row as it's printed: "at least" its own start, "but less than" the next one's.
pub spec fn Chart.covers(self, row: Int, value: Int) -> Bool {
  0 <= row < @rows.size
    and (row == 0 or @rows[row].start <= value)
    and (row == @rows.size - 1 or value < @rows[row + 1].start)
}

// The cell in the first row that covers the value, counting from row `from`.
pub spec fn Chart.cell_for(self, value: Int, column: Column, from: Int) -> Int {
  decreases @rows.size - from
  claim result == 0 or any row in @rows { result == row.cell(column) }

  if not 0 <= from < @rows.size { return 0 }
  if @covers(from, value) { @rows[from].cell(column) } else { @cell_for(value, column, from + 1) }
}

pub proof fn Chart.cell_is_in_its_row(self, value: Int, column: Column, row: Int, from: Int) {
  require @covers(row, value), 0 <= from <= row
  decreases row - from
  claim @cell_for(value, column, from) == @rows[row].cell(column)

  if from < row { @cell_is_in_its_row(value, column, row, from + 1) }
}

// What the chart gives: the row's amount, plus any rate on whatever is above the row's start.
pub spec fn Chart.exact(self, value: Int) -> Ratio {
  excess = max(value - @cell_for(value, :start, 0), 0)
  rate = if @has_rates { @cell_for(value, :rate, 0) } else { 0 }
  ratio.of_product(excess * rate + @cell_for(value, :amount, 0) * number.one)
}

pub fn Chart.look_up(self, value: Number, column: Column) -> Number {
  claim result == @cell_for(value, column, 0)

  @rows[@row_for(value)].cell(column)
}

fn Chart.row_for(self, value: Number) -> Size {
  // Every amount falls in exactly one row.
  claim @covers(result, value)
  claim every row in 0..@rows.size { @covers(row, value) == (row == result) }

  for next in 1..@rows.size {
    if value < @rows[next].start { return next - 1 }
  }

  @rows.size - 1
}
