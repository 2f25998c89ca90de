// The sheet of rows that a bidder and the estimator both fill in.
import editing { Draft }
import icons { Icon }
import widgets/toasts
import ../../share/inputs { Entry }
import ../../share/measure { Quantity, Row, Unit }
import ../../share/spreadsheet
import ./figures { Measured, amount }

// Returns none until the row has been filled in properly.
fn quantity_so_far(row: Draft<Row>, unit: Unit) -> Quantity? {
  typed = try row.value()
  if typed.dimensions().size == unit.dimensions { typed.quantity() } else { none }
}

pub fn total_so_far(entries: Draft<List<Entry>>, unit: Unit) -> Quantity {
  entries.sum(entry => quantity_so_far(entry.row, unit) else 0)
}

// A new row's drawing and count are filled in for it, so those don't tell.
fn is_begun(row: Draft<Row>) -> Bool {
  [row.location.text(), row.length.text(), row.width.text(), row.depth.text()].any(
    text => not text.is_blank()
  )
}

// Ids are random, so that rows which two estimators add at once aren't taken for the same one.
fn new_id() -> Int { Random.below(1 << 50) }

pub view RowEditor(edit entries: Draft<List<Entry>>, unit: Unit) {
  // Enter goes to the next row, as in a spreadsheet, and doesn't send a half-finished form.
  fn go_to_row(index: Int) {
    if index == @entries.size {
      drawing = @entries.last()?.row.drawing.value()
      edit added = @entries.add()
      added.id.set(new_id())
      if drawing is some(same) { added.row.drawing.set(same) }
    }

    has_drawing = @entries[index].row.drawing.value() is not none
    Window.focus(if has_drawing { "location-{index + 1}" } else { "drawing-{index + 1}" })
  }

  // Several cells become new rows. One cell goes into its field as usual.
  fn paste(event: TextEvent) {
    if not event.text.has('\t') { return }

    event.prevent_default()
    rows = spreadsheet.read_rows(event.text) catch problem {
      toasts.show("Nothing was pasted. {problem.reason}", kind: :error, duration: 15s)
      return
    }

    @entries.retain(entry => is_begun(entry.row))
    for row in rows { @entries.push(Draft.of(Entry { id: new_id(), row })) }
  }

  <div class="sheet-rows" tabindex="-1" on.paste={paste(event)}>
    <div class="sheet-row headings" aria-hidden="true">
      <span></span>
      <span>"Drawing"</span>
      <span>"Location"</span>
      for heading in ["Count", "Length", "Width", "Depth"] { <span class="number">{heading}</span> }
      <span class="centred">"Deduct"</span>
      <span class="number">{unit.symbol}</span>
    </div>
    for index, entry in @entries {
      <div class="sheet-row" class.deduction={entry.row.is_deduction.value() == true}>
        <RowFields
          row={edit @entries[index].row}
          number={index + 1}
          unit={unit}
          on.enter={go_to_row(index + 1)}
        />
        <button
          type="button"
          class="ghost icon small"
          aria-label="Remove row {index + 1}"
          on.click={_ = @entries.remove(index)}
        >
          <Icon name={icons.x}/>
        </button>
      </div>
    }
    <div class="row sheet-total">
      <button type="button" class="small" on.click={go_to_row(@entries.size)}>
        <Icon name={icons.plus}/>"Add a row"
      </button>
      <small class="muted">
        "Each row needs {unit.needs}. Use metres, with a height as depth, or paste rows from a spreadsheet."
      </small>
      <output class="end" aria-label="Total">
        "Total " <Measured figure={amount(total_so_far(@entries, unit))} unit={unit}/>
      </output>
    </div>
  </div>
}

view RowFields(edit row: Draft<Row>, number: Int, unit: Unit, on.enter) {
  <div class="row-fields" on.keydown.enter.prevent={on.enter()}>
    <span class="row-number">"{number}"</span>
    <div class="drawing">
      <input
        id="drawing-{number}"
        aria-label="Drawing {number}"
        placeholder="Drawing"
        value={edit @row.drawing}
      />
    </div>
    <div class="location">
      <input
        id="location-{number}"
        aria-label="Location {number}"
        placeholder="Location"
        value={edit @row.location}
      />
    </div>
    <NumberCell label="Count" number={number} value={edit @row.count}/>
    <NumberCell label="Length" number={number} value={edit @row.length}/>
    <NumberCell label="Width" number={number} value={edit @row.width}/>
    <NumberCell label="Depth" number={number} value={edit @row.depth}/>
    <label class="deduct">
      <input type="checkbox" aria-label="Deduct {number}" checked={edit @row.is_deduction}/>
      <span>"Deduct"</span>
    </label>
    <span class="number row-quantity">
      {quantity_so_far(@row, unit).map(it => amount(it)) else "–"}
    </span>
  </div>
}

view NumberCell(label: Str, number: Int, ...input) {
  <div>
    <small class="cell-label" aria-hidden="true">{label}</small>
    <input class="number" inputmode="decimal" aria-label="{label} {number}" .../>
  </div>
}
