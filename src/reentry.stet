// Works out which of her lines each row of a saved form goes on with. That's usually the one with
// its id, but a row that she has removed and entered again has a new id. A poor choice gives a poor
// review, but never a wrong sum, which takeoff.stet proves.
import ../share/inputs { Entry }
import ../share/measure { Row }
import ./places { PlaceName }
import ./takeoff { Line }

// Why a row would go on with a line.
type Reason =
  | untouched      // It has the line's id, and is still its baseline.
  | same_id        // It has the line's id, however she has edited it.
  | pasted_back    // It's new, and is just the row that the line had before this save.
  | as_baseline    // It's just the line's baseline, even if she has changed that since.
  | same_quantity  // It takes the line's place, and comes to the same.
  | same_drawing   // It takes the line's place, on the same drawing and with the same sign.
  | same_sign      // It takes the line's place, and both or neither are deductions.
  | same_place     // It takes the line's place.

// These settle which of several lines for one place a row is most like.
const by_place: List<Reason> = [:same_quantity, :same_drawing, :same_sign, :same_place]

// For each line of an item in the bill, returns the position of its row in `entries`.
pub fn successors(lines: [Line], entries: [Entry]) -> List<Int?> {
  var linking = Linking(lines, entries)

  // The published lines choose first, since a row that she has added had better stand for one that
  // she has removed. One that's just as it was published comes before an edit of the line's own.
  linking.link([:untouched, :pasted_back, :as_baseline, :same_id], it => it.baseline is not none)
  linking.link(by_place, line => line.baseline is not none)
  linking.link([:same_id, :pasted_back], line => line.baseline is none)
  linking.successors()
}

// The same for a draft. There no row leaves its own line, which could change what she has adopted.
pub fn successors_on_draft(lines: [Line], entries: [Entry]) -> List<Int?> {
  var linking = Linking(lines, entries)
  linking.link([:same_id, :pasted_back, :as_baseline], _ => true)
  linking.link(by_place, _ => true)
  linking.successors()
}

// `places` are the ones that its rows name.
data Saved { line: Line, places: List<PlaceName>, successor: Int? = none }

// `own` is the position of the line that has its id.
data Entered { row: Row, place: PlaceName, own: Int?, is_taken: Bool = false }

data Linking { saved: List<Saved>, entered: List<Entered> }

fn Linking.new(lines: [Line], entries: [Entry]) -> Linking {
  Linking {
    saved: lines.map(line => Saved {
      line,
      places: [line.baseline, line.working, line.removed].filter_map(
        row => PlaceName((try row).location)
      ),
    }),
    entered: entries.map(entry => Entered {
      row: entry.row,
      place: PlaceName(entry.row.location),
      own: lines.find_where(line => line.id == entry.id),
    }),
  }
}

fn Linking.successors(self) -> List<Int?> { @saved.map(it => it.successor) }

// Gives a row to each line that `may_choose` and still has none, trying the reasons in order.
fn Linking.link(edit self, reasons: [Reason], may_choose: fn(Line) -> Bool) {
  for reason in reasons {
    // One link can leave another row without its line, so a reason is tried until it finds no more.
    while @link_by(reason, may_choose) {}
  }
}

// Returns whether it linked any.
fn Linking.link_by(edit self, reason: Reason, may_choose: fn(Line) -> Bool) -> Bool {
  var has_linked = false
  for at in 0..@saved.size {
    if @saved[at].successor is not none or not may_choose(@saved[at].line) { continue }
    position = @entered.find_where(it => not it.is_taken and @holds(reason, at, it)) else continue
    @saved[at].successor = position
    @entered[position].is_taken = true
    has_linked = true
  }

  has_linked
}

fn Linking.holds(self, reason: Reason, at: Int, entered: Entered) -> Bool {
  (line, row) = (@saved[at].line, entered.row)
  match reason {
    :untouched => entered.own == at and line.baseline == row
    :same_id => entered.own == at
    :pasted_back => entered.own is none and line.working == row
    :as_baseline => line.baseline == row and not @has_own_baseline(entered)
    :same_quantity => @takes_place(at, entered) and row.quantity() == line.latest().quantity()
    :same_drawing => @takes_place(at, entered)
      and (row.drawing, row.is_deduction) == (line.latest().drawing, line.latest().is_deduction)
    :same_sign => @takes_place(at, entered) and row.is_deduction == line.latest().is_deduction
    :same_place => @takes_place(at, entered)
  }
}

// Such a row can't go to another line, which would leave two lines with its id.
fn Linking.has_own_baseline(self, entered: Entered) -> Bool {
  own = @saved[entered.own else return false]
  own.line.baseline is not none and own.successor is none
}

// Whether the row names one of the line's places, and this save has entered the row or removed the
// line. Otherwise she may have adopted both, and saving other rows would undo that.
fn Linking.takes_place(self, at: Int, entered: Entered) -> Bool {
  is_as_saved = entered.own is some(own) and @saved[own].line.working == entered.row
  @saved[at].places.has(entered.place) and (not is_as_saved or @saved[at].line.working is not none)
}
