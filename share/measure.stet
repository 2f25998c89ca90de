// Units and quantities.

pub type Quantity = Decimal(2)

pub table Unit | symbol: Str {
  nr           | "nr"
  m            | "m"
  m2           | "m²"
  m3           | "m³"
}
