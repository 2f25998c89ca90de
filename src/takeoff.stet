// The estimator's own measurements of one item, which her trade calls a take-off.
import server/store
import ../share/inputs { Entry }
import ../share/measure { Quantity, Row, quantity_of }
import ./places { PlaceName }
import ./reentry

// `baseline` is the row that Undo goes back to: the published one, or on a draft the one that she
// typed. `working` is that row as she has it now. A row that she has added has no `baseline`, and
// one that she has removed has no `working`. If she had changed it first, `removed` is how it then
// was.
pub data Line { id: Int, baseline: Row? = none, working: Row? = none, removed: Row? = none }
  where baseline is not none or working is not none

pub Line is store.Row { baseline as "published" }

// The row that this line is known by. That's the baseline unless she has renamed it, since
// pairs would reshuffle under her if adopting a size could change what a line matches.
pub fn Line.identity(self) -> Row {
  baseline = @baseline else return copy (@working else never)
  working = @working else return baseline
  if (working.drawing, working.location) == (baseline.drawing, baseline.location) {
    baseline
  } else {
    working
  }
}

pub fn Line.is_added_or_removed(self) -> Bool { @baseline is none or @working is none }

// Its row as she last had it.
pub fn Line.latest(self) -> read Row { @working else @removed else @baseline else never }

// Returns none if nothing is left of it.
fn Line.with_working(self, working: Row?) -> Line? {
  if working is not none { return Line { ..self, working, removed: none } }
  removed = if @latest() == try @baseline { none } else { some(@latest()) }
  Line { ..self, working, removed }
}

// On a draft, a row that she saves is its own baseline, unless it's still the one that she adopted.
fn Line.with_typed(self, working: Row?) -> Line? {
  is_renamed = working is some(row) and PlaceName(row.location) != PlaceName(@latest().location)
  is_still_adopted = @baseline != @working
    and working?.quantity() == @working?.quantity()
    and not (@baseline is none and is_renamed)
  if is_still_adopted { return @with_working(working) }
  Line { id: @id, baseline: try working, working, removed: none }
}

// Ties in the review go by the order of `lines`, so a row that she enters again keeps its old place
// there until she publishes. `form_order` has the ids as she last saved them.
pub data Takeoff { lines: List<Line> = [], form_order: List<Int> = [], is_draft: Bool = false }

pub fn Takeoff.published_total(self) -> Quantity {
  if @is_draft { 0 } else { @lines.sum(line => quantity_of(line.baseline)) }
}

pub fn Takeoff.working_total(self) -> Quantity { @lines.sum(line => quantity_of(line.working)) }

// Claims use these in place of the two above, since a spec function's sum can't overflow.
pub spec fn published_in(measured: Takeoff) -> Quantity {
  if measured.is_draft { 0 } else { baseline_in(measured.lines) }
}

spec fn baseline_in(lines: [Line]) -> Quantity { lines.sum(line => quantity_of(line.baseline)) }

pub spec fn working_in(lines: [Line]) -> Quantity { lines.sum(line => quantity_of(line.working)) }

// A line that's been added since she last saved her form comes at its end.
fn Takeoff.lines_as_in_form(self) -> List<Line> {
  positions = Map.of(List.filled_by(@form_order.size, at => at), at => (@form_order[at], at))
  @lines.sorted_by(line => positions.get(line.id) else @form_order.size)
}

pub fn Takeoff.entries(self) -> List<Entry> {
  @lines_as_in_form().filter_map(line => Entry { id: line.id, row: try line.working })
}

pub fn Takeoff.working_rows(self) -> List<Row> { @entries().map(entry => entry.row) }

// Returns this take-off with `entries` as its working rows.
pub fn Takeoff.edited(self, entries: [Entry]) -> Takeoff {
  claim published_in(result) == published_in(self)
  claim working_in(result.lines) == entries.sum(entry => entry.row.quantity())

  // A line only shows as Adopted, or has anything to undo, if it differs from its baseline. So on a
  // draft, nothing that she types does.
  claim if @is_draft { result.is_draft and only_keeps_changes(@lines, result.lines) }

  successors = if @is_draft {
    reentry.successors_on_draft(@lines, entries)
  } else {
    reentry.successors(@lines, entries)
  }

  edited = Takeoff {
    ..self,
    lines: @carried_on(entries, successors),
    form_order: entries.map(entry => entry.id),
  }

  // She may have typed the same rows over each other.
  if not @is_draft and edited.has_published_rows() { edited.settled() } else { edited }
}

// Whether each line that differs from its baseline already did, and at the same quantity.
pub spec fn only_keeps_changes(before: [Line], after: [Line]) -> Bool {
  every line in after {
    line.baseline == line.working or any was in before {
      was.baseline != was.working
        and was.baseline == line.baseline
        and quantity_of(was.working) == quantity_of(line.working)
    }
  }
}

// This doesn't trust `successors`. An entry is taken out of `unplaced` as it's used, so it can't be
// used twice or left out.
fn Takeoff.carried_on(self, entries: [Entry], successors: [Int?]) -> List<Line> {
  claim @is_draft or baseline_in(result) == baseline_in(@lines)
  claim if @is_draft { only_keeps_changes(@lines, result) }
  claim working_in(result) == entries.sum(entry => entry.row.quantity())

  var unplaced: List<Entry?> = entries.map(entry => some(copy entry)), lines = List<Line>()
  for index, line in @lines {
    invariant @is_draft or baseline_in(lines) == baseline_in(@lines[..index])
    invariant working_in(lines) + unplaced.sum(entry => quantity_of(entry?.row))
      == entries.sum(entry => entry.row.quantity())

    entry = if successors[index] is some(at) { unplaced[at].take() } else { none }
    next = if @is_draft { line.with_typed(entry?.row) } else { line.with_working(entry?.row) }
    if next is some(kept) { lines.push(Line { ..kept, id: entry?.id else line.id }) }
  }

  spec carried = lines
  for index, left in unplaced {
    invariant @is_draft or baseline_in(lines) == baseline_in(carried)
    invariant working_in(lines)
      == working_in(carried) + unplaced[..index].sum(entry => quantity_of(entry?.row))

    Entry { id, row } = left else continue
    lines.push(Line { id, baseline: if @is_draft { row } else { none }, working: row })
  }

  lines
}

// Whether her working rows are just her published ones, in any order.
fn Takeoff.has_published_rows(self) -> Bool {
  claim if result { working_in(@lines) == published_in(self) }

  has_each = @lines.all(line => [line.baseline, line.working].all(row => {
    row is none or @lines.count(it => it.working == row) == @lines.count(it => it.baseline == row)
  }))

  has_each and @working_total() == @published_total()
}

pub fn Takeoff.with_new_row(self, id: Int, row: Row) -> Takeoff {
  claim published_in(result) == published_in(self)
  claim working_in(result.lines) == working_in(@lines) + row.quantity()

  Takeoff { ..self, lines: @lines + [Line { id, working: row }] }
}

// Sets or removes the working row of one of its lines.
pub fn Takeoff.with_working_row(self, line: Line, working: Row?) -> Takeoff {
  require @lines.has(line)
  claim published_in(result) == published_in(self)
  claim working_in(result.lines)
    == working_in(@lines) - quantity_of(line.working) + quantity_of(working)
  claim every other in result.lines {
    @lines.has(other) or (other.baseline, other.working) == (line.baseline, working)
  }

  at = @lines.find(line) else never
  var lines = copy @lines
  if line.with_working(working) is some(kept) { lines[at] = kept } else { lines.remove(at) }
  Takeoff { ..self, lines }
}

// Returns this take-off as it is once its working rows are behind the bill.
pub fn Takeoff.settled(self) -> Takeoff {
  claim not result.is_draft and baseline_in(result.lines) == working_in(@lines)
  claim working_in(result.lines) == working_in(@lines)
  claim every line in result.lines { line.baseline == line.working }

  var lines = List<Line>()
  for line in @lines_as_in_form() {
    if line.working is not none { lines.push(Line { ..line, baseline: line.working }) }
  }

  Takeoff { lines }
}

// Returns this take-off as a draft's. An earlier release didn't save which rows were typed, so in
// one of its take-offs they all count as that.
pub fn Takeoff.for_draft(take self) -> Takeoff {
  claim result.is_draft and working_in(result.lines) == working_in(old @lines)
  claim if old @is_draft { identical(result, old self) }

  if @is_draft { self } else { Takeoff { ..@settled(), is_draft: true } }
}
