// The estimator's own measurements of one item, which her trade calls a take-off.
import ../share/inputs { Entry }
import ../share/measure { Quantity, Row, quantity_of }

// `published` is the row behind the quantity in the bill, and `working` is that row as she has it
// now. A row that she has added has no `published`, and one that she has removed has no `working`.
pub data Line { id: Int, published: Row? = none, working: Row? = none }
  where published is not none or working is not none

// The row that this line is known by. That's the published one unless she has renamed it, since
// pairs would reshuffle under her if adopting a size could change what a line matches.
pub fn Line.identity(self) -> Row {
  published = @published else return copy (@working else never)
  working = @working else return published
  if (working.drawing, working.location) == (published.drawing, published.location) {
    published
  } else {
    working
  }
}

pub data Takeoff { lines: List<Line> = [] }

pub fn Takeoff.published_total(self) -> Quantity { @lines.sum(line => quantity_of(line.published)) }
pub fn Takeoff.working_total(self) -> Quantity { @lines.sum(line => quantity_of(line.working)) }

pub fn Takeoff.working_rows(self) -> List<Row> { @lines.filter_map(line => line.working) }

pub fn Takeoff.entries(self) -> List<Entry> {
  @lines.filter_map(line => Entry { id: line.id, row: try line.working })
}

// Returns this take-off with `entries` as its working rows.
pub fn Takeoff.edited(self, entries: [Entry]) -> Takeoff {
  published = Map.of(@lines, line => (line.id, line.published))
  kept_ids = Set.of(entries.map(entry => entry.id))
  kept = entries.map(entry => Line {
    id: entry.id,
    published: published.get(entry.id) else none,
    working: entry.row,
  })

  removed = @lines
    .filter(line => line.published is not none and not kept_ids.has(line.id))
    .map(line => Line { ..line, working: none })

  Takeoff { lines: kept + removed }
}

pub fn Takeoff.with_new_row(self, row: Row) -> Takeoff {
  ids = Set.of(@lines.map(line => line.id))
  var id = 0
  while ids.has(id) { id += 1 }
  Takeoff { lines: @lines + [Line { id, working: row }] }
}

// Sets or removes one line's working row.
pub fn Takeoff.with_working_row(self, id: Int, working: Row?) -> Takeoff {
  lines = @lines.filter_map(line => {
    if line.id != id { return some(copy line) }
    if line.published is none and working is none { none } else { some(Line { ..line, working }) }
  })

  Takeoff { lines }
}

// Returns this take-off as it is once its working rows are behind the bill.
pub fn Takeoff.settled(self) -> Takeoff {
  claim result.published_total() == @working_total()
  claim every line in result.lines { line.published == line.working }

  var lines = List<Line>()
  for line in @lines {
    if line.working is not none { lines.push(Line { ..line, published: line.working }) }
  }

  Takeoff { lines }
}
