// How numbers are written on every screen.
import locale
import ../../share/measure { Quantity, Unit }

pub fn amount(quantity: Quantity) -> Text {
  digits = locale.number(quantity.abs(), decimals: 2)
  if quantity < 0 { "−{digits}" } else { digits }
}

// Every unit takes the same width, so that a column's figures line up.
pub view Measured(figure: Str, unit: Unit) {
  <span class="measured">"{figure} " <span class="unit">{unit.symbol}</span></span>
}
