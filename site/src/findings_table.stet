// The bidder's rows beside the estimator's, with the largest difference first.
import fields
import locale
import extra/data_table
import ../../share/measure { Quantity, Row, Unit }
import ../../src/review { Finding }
import ./figures { Change, amount, working }
import ./layout { one_page }

// A table's rows have to be plain fields, so these only point at the findings.
data Ranked { id: Text, rank: Int }
Ranked is fields.Fields

// `current` is the rank of the finding that the keys act on.
pub view FindingsTable(
  findings: List<Finding>,
  unit: Unit,
  current: Int,
  may_adopt: Bool,
  on.select: Text,
  on.adopt: Finding,
  on.undo: Finding,
) {
  live largest = findings.map(finding => finding.effect.abs()).max() else 0
  live rows = List.filled_by(findings.size, rank => Ranked { id: findings[rank].id, rank })
  live columns = [
    data_table.column("cause", "What explains the gap", cell_class: "wrap", has_data: false),
    data_table.column("ours", "Your row", cell_class: "wrap", has_data: false),
    data_table.column("theirs", "Their row", cell_class: "wrap", has_data: false),
    data_table.column("effect", "Effect", width: 124, numeric: true, has_data: false),
    data_table.actions_column("Adopt or undo", width: 84),
  ]
  live table = data_table.table(@rows, row => row.id, @columns, one_page)

  <data_table.Table table={@table} label="Differences" class="findings">
    view row(index, row) {
      finding = findings.get(row.record.rank) else return
      <data_table.TableRow
        table={@table}
        index={index}
        row={row}
        id="finding-{index}"
        class="standing-{if finding.is_named_apart { "guessed" } else { finding.standing.name }}"
        aria-current={if index == current { "true" }}
        on.pointerdown={on.select(finding.id)}
        on.focusin={on.select(finding.id)}
      >
        view cell(_ranked, field) {
          match field {
            "cause" => <Cause finding={finding}/>
            "ours" => <Side row={finding.ours}/>
            "theirs" => <Side row={finding.pair.theirs}/>
            "effect" => if finding.effect != 0 {
              <Effect effect={finding.effect} largest={@largest} unit={unit}/>
            }
            else => if may_adopt {
              <RowButton finding={finding} on.adopt={on.adopt(finding)} on.undo={on.undo(finding)}/>
            }
          }
        }
      </data_table.TableRow>
    }
  </data_table.Table>
}

view Cause(finding: Finding) {
  <div>
    <span class="cause">{finding.explanation}</span>
    if finding.standing is :adopted { " " <span class="badge success">"Adopted"</span> }
    if finding.repeats is some(row) {
      <small class="repeats">"Repeats {row.location} · {row.drawing}"</small>
    }
    if not finding.seconded_by.is_empty() {
      <small class="seconded">"Also found by {locale.list(finding.seconded_by)}"</small>
    }
  </div>
}

view Side(row: Row?) {
  <div>
    if row is some(measured) {
      <span class="sum">"{working(measured)} = {amount(measured.quantity().abs())}"</span>
      <small>"{measured.location} · {measured.drawing}"</small>
    } else {
      <span class="sum muted">"No row"</span>
    }
  </div>
}

// The bar runs left or right from the middle, and the largest reaches the edge.
view Effect(effect: Quantity, largest: Quantity, unit: Unit) {
  live percent = (50.0 * F64(effect.abs()) / F64(largest)).to_int_clamped(1, 50)

  <div class="effect">
    <Change by={effect} unit={unit}/>
    <div class="track">
      <div class="bar" class.downward={effect < 0} style.width="{@percent}%"></div>
    </div>
  </div>
}

view RowButton(finding: Finding, on.adopt, on.undo) {
  live place = finding.pair.theirs?.location else finding.ours?.location else ""

  match finding.standing {
    :differs => <button class="small" aria-label="Adopt {@place}" on.click={on.adopt()}>
      "Adopt"
    </button>
    :adopted => <button class="small ghost" aria-label="Undo {@place}" on.click={on.undo()}>
      "Undo"
    </button>
    :agrees => ""
  }
}
