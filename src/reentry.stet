// Works out which of her lines each row of a saved form goes on with. That's usually the one with
// its id, but a row that she has removed and entered again has a new id. A poor choice gives a poor
// review, but never a wrong sum, which takeoff.stet proves.
import ../share/inputs { Entry }
import ../share/measure { Row }
import ./places { PlaceName }
import ./takeoff { Line, Takeoff }

// Why a row would go on with a line. The better reasons come first.
type Reason =
  | own_line
  | pasted_back
  | as_baseline
  | edited
  | same_quantity
  | same_drawing
  | same_sign
  | same_place
  | added
  | added_again

// `places` are the ones that its rows name.
data Saved { line: Line, places: List<PlaceName>, successor: Int? = none }

// `own` is the position of the line that has its id.
data Entered { row: Row, place: PlaceName, own: Int?, is_taken: Bool = false }

data Linking { saved: List<Saved>, entered: List<Entered>, is_draft: Bool }

// For each of her lines, returns the position of its row in `entries`.
pub fn successors(measured: Takeoff, entries: [Entry]) -> List<Int?> {
  Takeoff { lines, is_draft, .. } = measured
  var linking = Linking {
    is_draft,
    saved: lines.map(line => Saved {
      line,
      places: [line.baseline, line.working, line.removed].filter_map(
        row => PlaceName((try row).location)
      ),
    }),
    entered: entries.map(entry => Entered {
      row: entry.row,
      place: PlaceName(entry.row.location),
      own: lines.find_where(line => line.id == entry.id),
    }),
  }

  // One link can leave another row without its line, so a reason is tried until it finds no more.
  for reason in Reason.all {
    while linking.link(reason) {}
  }

  linking.saved.map(it => it.successor)
}

// Returns whether it linked any.
fn Linking.link(edit self, reason: Reason) -> Bool {
  var has_linked = false
  for at in 0..@saved.size {
    if @saved[at].successor is not none { continue }
    position = @entered.find_where(it => not it.is_taken and @holds(reason, at, it)) else continue
    @saved[at].successor = position
    @entered[position].is_taken = true
    has_linked = true
  }

  has_linked
}

fn Linking.holds(self, reason: Reason, at: Int, entered: Entered) -> Bool {
  (line, row) = (@saved[at].line, entered.row)
  is_pasted_back = entered.own is none and line.working == row

  // A row that she has added to an item in the bill had better stand for one that she has removed.
  if line.baseline is none and not @is_draft {
    return (reason is :added and entered.own == at) or (reason is :added_again and is_pasted_back)
  }

  match reason {
    // On a draft, no row leaves its line, since that could change what she has adopted.
    :own_line => entered.own == at and (line.baseline == row or @is_draft)
    :pasted_back => is_pasted_back
    :as_baseline => line.baseline == row and not @has_own_baseline(entered)
    :edited => entered.own == at
    :same_quantity => @replaces(at, entered) and row.quantity() == line.latest().quantity()
    :same_drawing => @replaces(at, entered)
      and (row.drawing, row.is_deduction) == (line.latest().drawing, line.latest().is_deduction)
    :same_sign => @replaces(at, entered) and row.is_deduction == line.latest().is_deduction
    :same_place => @replaces(at, entered)
    :added | :added_again => false
  }
}

// Such a row can't go to another line, which would leave two lines with its id.
fn Linking.has_own_baseline(self, entered: Entered) -> Bool {
  own = @saved[entered.own else return false]
  own.line.baseline is not none and own.successor is none
}

// This save has to have entered the row or removed the line. Otherwise she may have adopted both,
// and saving other rows would undo that.
fn Linking.replaces(self, at: Int, entered: Entered) -> Bool {
  is_untouched = entered.own is some(own) and @saved[own].line.working == entered.row
  @saved[at].places.has(entered.place) and (not is_untouched or @saved[at].line.working is not none)
}
