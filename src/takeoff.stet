// The estimator's own measurements of one item, which her trade calls a take-off.
import ../share/inputs { Entry }
import ../share/measure { Quantity, Row, quantity_of }

// `published` is the row behind the quantity in the bill, and `working` is that row as she has it
// now. A row that she has added has no `published`, and one that she has removed has no `working`.
pub data Line { id: Int, published: Row? = none, working: Row? = none }
  where published is not none or working is not none

// The row that this line is known by. That's the published one unless she has renamed it, since
// pairs would reshuffle under her if adopting a size could change what a line matches.
pub fn Line.identity(self) -> Row {
  published = @published else return copy (@working else never)
  working = @working else return published
  if (working.drawing, working.location) == (published.drawing, published.location) {
    published
  } else {
    working
  }
}

pub fn Line.is_added_or_removed(self) -> Bool { @published is none or @working is none }

pub data Takeoff { lines: List<Line> = [] }

pub fn Takeoff.published_total(self) -> Quantity { @lines.sum(line => quantity_of(line.published)) }
pub fn Takeoff.working_total(self) -> Quantity { @lines.sum(line => quantity_of(line.working)) }

// Claims use these in place of the two above, since a spec function's sum can't overflow.
pub spec fn published_in(lines: [Line]) -> Quantity {
  lines.sum(line => quantity_of(line.published))
}

pub spec fn working_in(lines: [Line]) -> Quantity { lines.sum(line => quantity_of(line.working)) }

pub fn Takeoff.working_rows(self) -> List<Row> { @lines.filter_map(line => line.working) }

pub fn Takeoff.entries(self) -> List<Entry> {
  @lines.filter_map(line => Entry { id: line.id, row: try line.working })
}

// Returns this take-off with `entries` as its working rows.
pub fn Takeoff.edited(self, entries: [Entry]) -> Takeoff {
  claim published_in(result.lines) == published_in(@lines)
  claim working_in(result.lines) == entries.sum(entry => entry.row.quantity())

  // A line is taken out of `left_out` as it's used, so no published row is lost or repeated.
  var left_out = copy @lines, lines = List<Line>()
  for index, entry in entries {
    invariant published_in(lines) + published_in(left_out) == published_in(@lines)
    invariant working_in(lines) == entries[..index].sum(done => done.row.quantity())

    position = left_out.find_where(line => line.id == entry.id)
    published = if position is some(at) { left_out.remove(at).published } else { none }
    lines.push(Line { id: entry.id, published, working: entry.row })
  }

  spec kept = lines
  for index, line in left_out {
    invariant published_in(lines) == published_in(kept) + published_in(left_out[..index])
    invariant working_in(lines) == working_in(kept)

    if line.published is not none { lines.push(Line { ..line, working: none }) }
  }

  Takeoff { lines }
}

pub fn Takeoff.with_new_row(self, id: Int, row: Row) -> Takeoff {
  claim published_in(result.lines) == published_in(@lines)
  claim working_in(result.lines) == working_in(@lines) + row.quantity()

  Takeoff { lines: @lines + [Line { id, working: row }] }
}

// Sets or removes the working row of one of its lines.
pub fn Takeoff.with_working_row(self, line: Line, working: Row?) -> Takeoff {
  require @lines.has(line)
  claim published_in(result.lines) == published_in(@lines)
  claim working_in(result.lines)
    == working_in(@lines) - quantity_of(line.working) + quantity_of(working)
  claim every other in result.lines { @lines.has(other) or other == Line { ..line, working } }

  at = @lines.find(line) else never
  var lines = copy @lines
  if line.published is none and working is none {
    lines.remove(at)
  } else {
    lines[at] = Line { ..line, working }
  }

  Takeoff { lines }
}

// Returns this take-off as it is once its working rows are behind the bill.
pub fn Takeoff.settled(self) -> Takeoff {
  claim published_in(result.lines) == working_in(@lines)
  claim working_in(result.lines) == working_in(@lines)
  claim every line in result.lines { line.published == line.working }

  var lines = List<Line>()
  for line in @lines {
    if line.working is not none { lines.push(Line { ..line, published: line.working }) }
  }

  Takeoff { lines }
}
