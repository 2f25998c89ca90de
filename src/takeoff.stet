// The estimator's own measurements of one item, which her trade calls a take-off.
import server/store
import ../share/inputs { Entry }
import ../share/measure { Quantity, Row, quantity_of }
import ./places { PlaceName }
import ./reentry

// `baseline` is the row that Undo goes back to: the published one, or on a draft the one that she
// typed. `working` is that row as she has it now. A row that she has added has no `baseline`, and
// one that she has removed has no `working`. If she had changed it first, `removed` is how it then
// was.
pub data Line { id: Int, baseline: Row? = none, working: Row? = none, removed: Row? = none }
  where baseline is not none or working is not none

pub Line is store.Row { baseline as "published" }

// The row that this line is known by. That's the baseline unless she has renamed it, since
// pairs would reshuffle under her if adopting a size could change what a line matches.
pub fn Line.identity(self) -> Row {
  baseline = @baseline else return copy (@working else never)
  working = @working else return baseline
  if (working.drawing, working.location) == (baseline.drawing, baseline.location) {
    baseline
  } else {
    working
  }
}

pub fn Line.is_added_or_removed(self) -> Bool { @baseline is none or @working is none }

// Its row as she last had it.
pub fn Line.latest(self) -> read Row { @working else @removed else @baseline else never }

// Returns none if nothing is left of it.
fn Line.with_working(self, working: Row?) -> Line? {
  if working is not none { return Line { ..self, working, removed: none } }
  removed = if @latest() == try @baseline { none } else { some(@latest()) }
  Line { ..self, working, removed }
}

// Ties in the review go by the order of `lines`, so a row that she enters again keeps its old place
// there until she publishes. `form_order` has the ids as she last saved them.
pub data Takeoff { lines: List<Line> = [], form_order: List<Int> = [] }

pub fn Takeoff.baseline_total(self) -> Quantity { @lines.sum(line => quantity_of(line.baseline)) }
pub fn Takeoff.working_total(self) -> Quantity { @lines.sum(line => quantity_of(line.working)) }

// Claims use these in place of the two above, since a spec function's sum can't overflow.
pub spec fn baseline_in(lines: [Line]) -> Quantity { lines.sum(line => quantity_of(line.baseline)) }
pub spec fn working_in(lines: [Line]) -> Quantity { lines.sum(line => quantity_of(line.working)) }

// A line that's been added since she last saved her form comes at its end.
fn Takeoff.lines_as_in_form(self) -> List<Line> {
  positions = Map.of(List.filled_by(@form_order.size, at => at), at => (@form_order[at], at))
  @lines.sorted_by(line => positions.get(line.id) else @form_order.size)
}

pub fn Takeoff.entries(self) -> List<Entry> {
  @lines_as_in_form().filter_map(line => Entry { id: line.id, row: try line.working })
}

pub fn Takeoff.working_rows(self) -> List<Row> { @entries().map(entry => entry.row) }

// The lines that have something to undo.
pub fn Takeoff.changed_lines(self) -> List<Line> {
  @lines.filter(line => line.baseline != line.working)
}

pub fn Takeoff.with_new_row(self, id: Int, row: Row) -> Takeoff {
  claim baseline_in(result.lines) == baseline_in(@lines)
  claim working_in(result.lines) == working_in(@lines) + row.quantity()

  Takeoff { ..self, lines: @lines + [Line { id, working: row }] }
}

// Sets or removes the working row of one of its lines.
pub fn Takeoff.with_working_row(self, line: Line, working: Row?) -> Takeoff {
  require @lines.has(line)
  claim baseline_in(result.lines) == baseline_in(@lines)
  claim working_in(result.lines)
    == working_in(@lines) - quantity_of(line.working) + quantity_of(working)
  claim every other in result.lines {
    @lines.has(other) or (other.baseline, other.working) == (line.baseline, working)
  }

  at = @lines.find(line) else never
  var lines = copy @lines
  if line.with_working(working) is some(kept) { lines[at] = kept } else { lines.remove(at) }
  Takeoff { ..self, lines }
}

// Returns this take-off with each working row as its own baseline, which leaves nothing to undo.
pub fn Takeoff.settled(self) -> Takeoff {
  claim baseline_in(result.lines) == working_in(@lines)
  claim working_in(result.lines) == working_in(@lines)
  claim every line in result.lines { line.baseline == line.working }

  var lines = List<Line>()
  for line in @lines_as_in_form() {
    if line.working is not none { lines.push(Line { ..line, baseline: line.working }) }
  }

  Takeoff { lines }
}

// ## Saving her form

// One of her lines, and the form's entry that goes on with it. An entry that she has added has no
// line, and a line that she has removed has no entry.
data Link { line: Line?, entry: Entry? }

// This doesn't trust `successors`. An entry is taken out of `unplaced` as it's used, so it can't be
// used twice or left out.
fn link_up(lines: [Line], entries: [Entry], successors: [Int?]) -> List<Link> {
  claim baseline_behind(result) == baseline_in(lines)
  claim entered_in(result) == entries.sum(entry => entry.row.quantity())
  claim every link in result {
    if link.line is some(line) { lines.has(line) }
  }

  var unplaced: List<Entry?> = entries.map(entry => some(copy entry)), links = List<Link>()
  for index, line in lines {
    invariant baseline_behind(links) == baseline_in(lines[..index])
    invariant entered_in(links) + unplaced.sum(entry => quantity_of(entry?.row))
      == entries.sum(entry => entry.row.quantity())

    entry = if successors[index] is some(at) { unplaced[at].take() } else { none }
    links.push(Link { line, entry })
  }

  spec placed = links
  for index, entry in unplaced {
    invariant baseline_behind(links) == baseline_behind(placed)
    invariant entered_in(links)
      == entered_in(placed) + unplaced[..index].sum(done => quantity_of(done?.row))

    if entry is not none { links.push(Link { line: none, entry }) }
  }

  links
}

spec fn baseline_behind(links: [Link]) -> Quantity {
  links.sum(link => quantity_of(link.line?.baseline))
}

spec fn entered_in(links: [Link]) -> Quantity { links.sum(link => quantity_of(link.entry?.row)) }

// Returns the take-off of an item in the bill, with `entries` as its working rows.
pub fn Takeoff.edited(self, entries: [Entry]) -> Takeoff {
  claim baseline_in(result.lines) == baseline_in(@lines)
  claim working_in(result.lines) == entries.sum(entry => entry.row.quantity())

  links = link_up(@lines, entries, reentry.successors(@lines, entries))
  var lines = List<Line>()
  for index, link in links {
    invariant baseline_in(lines) == baseline_behind(links[..index])
    invariant working_in(lines) == entered_in(links[..index])

    if link.keeping_baseline() is some(line) { lines.push(line) }
  }

  // She may have typed the same rows over each other.
  edited = Takeoff { lines, form_order: entries.map(entry => entry.id) }
  if edited.has_just_baselines() { edited.settled() } else { edited }
}

// Returns none if nothing is left of the line.
fn Link.keeping_baseline(self) -> Line? {
  Entry { id, row } = @entry else return (try @line).with_working(none)
  Line { id, baseline: @line?.baseline, working: row }
}

// Whether her working rows are just her baselines, in any order.
fn Takeoff.has_just_baselines(self) -> Bool {
  claim if result { working_in(@lines) == baseline_in(@lines) }

  has_each = @lines.all(line => [line.baseline, line.working].all(row => {
    row is none or @lines.count(it => it.working == row) == @lines.count(it => it.baseline == row)
  }))

  has_each and @working_total() == @baseline_total()
}

// Returns the take-off of a draft, with `entries` as its working rows. Each becomes its own
// baseline, unless it's still a row that she adopted.
pub fn Takeoff.retyped(self, entries: [Entry]) -> Takeoff {
  claim working_in(result.lines) == entries.sum(entry => entry.row.quantity())

  // A line only shows as Adopted, or has anything to undo, if it differs from its baseline. So
  // nothing that she types does.
  claim only_keeps_changes(@lines, result.lines)

  links = link_up(@lines, entries, reentry.successors_on_draft(@lines, entries))
  var lines = List<Line>()
  for index, link in links {
    invariant working_in(lines) == entered_in(links[..index])

    next = if link.is_still_adopted() { link.keeping_baseline() } else { link.as_typed() }
    if next is some(line) { lines.push(line) }
  }

  Takeoff { lines, form_order: entries.map(entry => entry.id) }
}

// Whether the line has an adopted change that this save leaves at the same quantity. A row that she
// was missing has to keep its place too.
fn Link.is_still_adopted(self) -> Bool {
  (some(line), working) = (@line, @entry?.row) else return false
  if line.baseline == line.working or working?.quantity() != line.working?.quantity() {
    return false
  }

  is_renamed = working is some(row) and PlaceName(row.location) != PlaceName(line.latest().location)
  line.baseline is not none or not is_renamed
}

fn Link.as_typed(self) -> Line? {
  Entry { id, row } = try @entry
  Line { id, baseline: row, working: row }
}

// Whether each line that differs from its baseline already did, and at the same quantity.
pub spec fn only_keeps_changes(before: [Line], after: [Line]) -> Bool {
  every line in after {
    line.baseline == line.working or any was in before {
      was.baseline != was.working
        and was.baseline == line.baseline
        and quantity_of(was.working) == quantity_of(line.working)
    }
  }
}
