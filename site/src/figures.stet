// How numbers are written on every screen.
import locale
import ../../share/measure { Quantity }

pub fn amount(quantity: Quantity) -> Text {
  digits = locale.number(quantity.abs(), decimals: 2)
  if quantity < 0 { "−{digits}" } else { digits }
}
