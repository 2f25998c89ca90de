// Guesses which of a bidder's rows measure the same thing as which of the estimator's. A poor guess
// gives a poor explanation, but never a wrong sum, which comparison.stet proves.
import ../share/measure { Dimension, Row }
import ./places { Place }
import ./takeoff { Line }

// A row, read once so that it can be compared with many.
type Features {
  place: Place,
  drawing: Place,
  sizes: List<Dimension>,
  count: Int,
  is_deduction: Bool,
}

fn Features.new(row: Row) -> Features {
  Features {
    place: Place(row.location),
    drawing: Place(row.drawing),
    sizes: row.dimensions().sorted(),  // People differ on which column a height goes in.
    count: row.count,
    is_deduction: row.is_deduction,
  }
}

// Returns none if the rows seem to be different things, and otherwise more for a likelier pair.
fn likeness(a: Features, b: Features) -> Int? {
  if a.place.contradicts(b.place) { return none }

  overlap = a.place.overlap(b.place)
  same_size = a.sizes == b.sizes and not a.sizes.is_empty()
  same_drawing = a.drawing == b.drawing

  // An opening is often named after its wall, so it takes more to pair a deduction with an
  // addition.
  if a.is_deduction != b.is_deduction {
    return if same_size and overlap > 50 { 0 } else { none }
  }

  is_named_alike = overlap >= 75 or (overlap > 0 and a.place.elaborates(b.place))
  is_sized_alike = same_size and (overlap > 0 or same_drawing)
  if not is_named_alike and not is_sized_alike { return none }

  // Naming the same place outweighs all the rest together.
  points(a.place.name == b.place.name, 200)
    + overlap
    + points(same_size, 30)
    + points(same_drawing, 10)
    + points(a.count == b.count, 5)
}

fn points(is_earned: Bool, worth: Int) -> Int {
  if is_earned { worth } else { 0 }
}

// For each of `ours`, returns the position of its partner in `theirs`. The likeliest pairs are made
// first, and a tie goes to the earlier of `ours`.
pub fn partners(ours: [Line], theirs: [Row]) -> List<Int?> {
  var chosen: List<Int?> = List.filled(ours.size, none), taken = Set<Int>()
  for pairing in pairings(ours, theirs).sorted_by(it => -it.score) {
    if chosen[pairing.ours] is none and not taken.has(pairing.theirs) {
      chosen[pairing.ours] = pairing.theirs
      taken.add(pairing.theirs)
    }
  }

  chosen
}

data Pairing { ours: Int, theirs: Int, score: Int }

fn pairings(ours: [Line], theirs: [Row]) -> List<Pairing> {
  their_features = theirs.map(row => Features(row))

  // Ties go by this order, in which equal rows are together. So when one of them is adopted, the
  // others keep the partners that they had between them.
  their_order = List.filled_by(theirs.size, position => position).sorted_by(position => {
    row = theirs[position]
    (row.quantity(), row.location[..], row.drawing[..])
  })

  var found = List<Pairing>()
  for our_position, line in ours {
    features = Features(line.identity())
    for their_position in their_order {
      candidate = their_features[their_position]

      // comparison.stet would part these, and the row may have a partner that it can keep.
      if line.is_added_or_removed() and features.place.name != candidate.place.name { continue }

      // A row that she has removed loses to one that she has kept, unless its size fits better.
      score = (likeness(features, candidate) else continue) - points(line.working is none, 20)
      found.push(Pairing { ours: our_position, theirs: their_position, score })
    }
  }

  found
}
