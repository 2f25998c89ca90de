// How numbers are written on every screen.
import locale
import ../../share/measure { Dimension, Metres, Quantity, Row, Unit }

pub fn amount(quantity: Quantity) -> Text {
  digits = locale.number(quantity.abs(), decimals: 2)
  if quantity < 0 { "−{digits}" } else { digits }
}

pub fn signed(change: Quantity) -> Text {
  if change > 0 { "+{amount(change)}" } else { amount(change) }
}

pub fn with_unit(quantity: Quantity, unit: Unit) -> Text { "{amount(quantity)} {unit.symbol}" }

pub fn against_bill(gap: Quantity, unit: Unit) -> Text {
  if gap == 0 { return "the same as the bill" }
  direction = if gap > 0 { "more" } else { "less" }
  "{with_unit(gap.abs(), unit)} {direction} than the bill"
}

// A third place is only shown if it's needed.
pub fn metres(dimension: Dimension) -> Text {
  locale.number(
    Metres.units(dimension.units),
    decimals: if dimension.units % 10 == 0 { 2 } else { 3 },
  )
}

// Writes a row's sum, as in "Deduct 2 × 1.80 × 1.35".
pub fn working(row: Row) -> Text {
  var text: Text = if row.is_deduction { "Deduct {row.count}" } else { "{row.count}" }
  for dimension in row.dimensions() { text.add(" × {metres(dimension)}") }
  text
}

// Every unit takes the same width, so that a column's figures line up.
pub view Measured(figure: Str, unit: Unit) {
  <span class="measured">"{figure} " <span class="unit">{unit.symbol}</span></span>
}

pub view Change(by: Quantity, unit: Unit) {
  <span class.more={by > 0} class.less={by < 0}><Measured figure={signed(by)} unit={unit}/></span>
}
