// Rows of measurements, and what they come to. The page and the server both add them up with this.

pub type Quantity = Decimal(2)

pub table Unit | symbol: Str | dimensions: Int | needs: Str {
  nr           | "nr"        | 0               | "only a count"
  m            | "m"         | 1               | "one dimension"
  m2           | "m²"        | 2               | "two dimensions"
  m3           | "m³"        | 3               | "a length, a width and a depth"
}

pub type Metres = Decimal(3)

// The upper limit catches a dimension that was typed in millimetres.
pub type Dimension = Metres where 0 < it < 1_000, "Enter metres, such as 2.4."
pub type Count = Int where 1 <= it <= 9_999, "Enter 1 to 9,999."

pub type Drawing = Text
  where not it.is_blank() and it.char_count() <= 40, "Name the drawing, in up to 40 characters."

pub type Location = Text
  where not it.is_blank() and it.char_count() <= 100, "Say where it is, in up to 100 characters."

pub data Row {
  drawing: Drawing,
  location: Location,
  count: Count = 1,
  length: Dimension? = none,
  width: Dimension? = none,
  depth: Dimension? = none,
  is_deduction: Bool = false,
}

// The dimensions that are filled in.
pub fn Row.dimensions(self) -> List<Dimension> {
  [@length, @width, @depth].filter_map(dimension => dimension)
}

// A blank dimension counts as one metre, which leaves a product as it is.
fn millimetres(dimension: Dimension?) -> Int {
  if dimension is some(metres) { metres.units } else { 1_000 }
}

// There are this many cubic millimetres in 0.01 m³.
const per_hundredth = 10_000_000

pub fn Row.quantity(self) -> Quantity {
  // It's the product, to the nearest hundredth, and is negative for a deduction.
  spec exact =
    @count * (@length?.units else 1_000) * (@width?.units else 1_000) * (@depth?.units else 1_000)
  spec size = if @is_deduction { -result.units } else { result.units }
  claim -5_000_000 < size * 10_000_000 - exact <= 5_000_000

  product = i128(@count) * millimetres(@length) * millimetres(@width) * millimetres(@depth)
  hundredths = Int((product + per_hundredth / 2) / per_hundredth)
  Quantity.units(if @is_deduction { -hundredths } else { hundredths })
}

// A row that isn't there counts for nothing.
pub fn quantity_of(row: Row?) -> Quantity { row?.quantity() else 0 }

pub fn total(rows: [Row]) -> Quantity { rows.sum(row => row.quantity()) }

// Matching compares each of a bidder's rows with each of the estimator's, so there's a limit.
pub const max_rows = 300

// Returns why these rows can't be the measurements of an item in `unit`, or none if they can.
pub fn problem(rows: [Row], unit: Unit) -> Text? {
  if rows.size > max_rows { return "An item can have at most {max_rows} rows." }

  for index, row in rows {
    if row.dimensions().size != unit.dimensions {
      return "Row {index + 1} ({row.location}) needs {unit.needs}, as this item is in {unit.symbol}."
    }
  }

  if total(rows) < 0 {
    return "The deductions would come to more than everything else."
  }

  none
}
