// Sets a bidder's rows against the estimator's, and ranks what explains the gap between them.
import ../share/measure { Dimension, Quantity, Row, quantity_of }
import ./matching
import ./places { PlaceName }
import ./takeoff { Line, Takeoff, baseline_in, working_in }

// One of her lines and the bidder's row for the same thing. Either may be missing. `position` is
// where the bidder's row is in their query.
pub data Pair { line: Line?, theirs: Row?, position: Int? }

fn Pair.baseline(self) -> Row? { (try @line).baseline }
fn Pair.working(self) -> Row? { (try @line).working }

pub fn Pair.is_from(self, lines: [Line]) -> Bool {
  if @line is some(line) { lines.has(line) } else { true }
}

// How much adopting the bidder's side would add to her total.
pub fn Pair.gap(self) -> Quantity { quantity_of(@theirs) - quantity_of(@working()) }

// A pair is `adopted` if it only agrees because her row differs from its baseline.
pub type Standing = differs | adopted | agrees

pub fn Pair.standing(self) -> Standing {
  if @gap() != 0 { return :differs }
  if quantity_of(@baseline()) == quantity_of(@theirs) { :agrees } else { :adopted }
}

// Her side of the comparison. An adopted pair still shows what she had, and so keeps its rank.
pub fn Pair.ours(self) -> Row? {
  if @standing() is :adopted { @baseline() } else { @working() }
}

pub fn Pair.effect(self) -> Quantity { quantity_of(@theirs) - quantity_of(@ours()) }

// Whether its rows agree in quantity, but are only side by side on a guess.
pub fn Pair.is_named_apart(self) -> Bool {
  (some(ours), some(theirs)) = (@ours(), @theirs) else return false
  ours.quantity() == theirs.quantity() and PlaceName(ours.location) != PlaceName(theirs.location)
}

// A row that's shown as missing on her side only has a line of hers if that names the same place.
// Otherwise it could show as adopted when it wasn't, or be adopted under another place's name.
pub spec fn Pair.is_missing_by_name(self) -> Bool {
  (none, some(line), some(row)) = (@ours(), @line, @theirs) else return true
  PlaceName(line.identity().location) == PlaceName(row.location)
}

// This stays the same when the pair is adopted or undone.
pub fn Pair.id(self) -> Text {
  if @position is some(position) {
    "theirs-{position.zero_pad(3)}"
  } else {
    "ours-{@line?.id else 0}"
  }
}

// Two rows are the same measurement of the same place if these are equal.
pub type Measurement { count: Int, is_deduction: Bool, sizes: List<Dimension>, place: PlaceName }

fn Measurement.new(row: Row) -> Measurement {
  Measurement {
    count: row.count,
    is_deduction: row.is_deduction,
    sizes: row.dimensions().sorted(),
    place: PlaceName(row.location),
  }
}

// What a pair would do to her take-off. Two bidders have found the same thing if these are equal.
pub type Proposal = add(Measurement) | change(line_id: Int, quantity: Quantity, place: PlaceName?)

pub fn Pair.proposal(self) -> Proposal {
  line = @line else return :add(Measurement(@theirs else panic("a pair has a line or a row")))

  // A row that she has adopted or removed has a line, but is still shown as one that she's missing.
  missing = if @ours() is none { @theirs } else { none }
  :change(line.id, quantity_of(@theirs), missing.map(row => PlaceName(row.location)))
}

// Another bidder only has the same proposal for a row that she's missing if theirs names its place.
pub fn seconding_needs_same_place(pair: Pair, other: Pair) -> Bool {
  claim result

  missing = pair.theirs else return true
  if pair.ours() is not none or other.proposal() != pair.proposal() { return true }
  other.theirs is some(row) and PlaceName(row.location) == PlaceName(missing.location)
}

// The largest effect comes first. Of the pairs that have none, those that are named apart do.
pub fn ranked(measured: Takeoff, theirs: [Row]) -> List<Pair> {
  // However the rows are matched, the differences add up to exactly the gap.
  claim result.sum(pair => pair.gap()) == measure.total(theirs) - measured.working_total()
  claim has_just(result, measured.lines, theirs)
  claim every pair in result { pair.is_from(measured.lines) }
  claim every pair in result { pair.is_missing_by_name() }
  claim has_adopted(result) == has_adopted(unranked(measured, theirs))

  pairs = unranked(measured, theirs)

  // These are quicker to prove before the sort than after it.
  prove pairs.sum(pair => pair.gap()) == measure.total(theirs) - measured.working_total()
  prove has_just(pairs, measured.lines, theirs)
  pairs.sorted_by(pair => (-pair.effect().abs(), not pair.is_named_apart(), pair.position else -1))
}

// Ranking reads each row's name again, so this is quicker where the order doesn't matter.
pub fn unranked(measured: Takeoff, theirs: [Row]) -> List<Pair> {
  pair_up(measured.lines, theirs, matching.partners(measured.lines, theirs))
}

pub fn has_adopted(pairs: [Pair]) -> Bool { pairs.any(pair => pair.standing() is :adopted) }

// Whether the pairs have each of her lines and each of the bidder's rows once, and no others.
pub spec fn has_just(pairs: [Pair], lines: [Line], theirs: [Row]) -> Bool {
  (every line: Line {
    pairs.count(pair => pair.line == line) == lines.count(it => it == line)
  })
    and every row: Row {
      pairs.count(pair => pair.theirs == row) == theirs.count(it => it == row)
    }
}

// This doesn't trust `partners`. A row is taken out of `unpaired` as it's used, so it can't be used
// twice or left out.
fn pair_up(lines: [Line], theirs: [Row], partners: [Int?]) -> List<Pair> {
  claim result.sum(pair => pair.gap())
    == measure.total(theirs) - lines.sum(line => quantity_of(line.working))
  claim has_just(result, lines, theirs)
  claim every pair in result { pair.is_from(lines) }
  claim every pair in result { pair.is_missing_by_name() }

  var unpaired: List<Row?> = theirs.map(row => some(copy row)), pairs = List<Pair>()
  for index, line in lines {
    invariant pairs.sum(pair => pair.gap()) + unpaired.sum(row => quantity_of(row))
      == measure.total(theirs) - lines[..index].sum(done => quantity_of(done.working))
    invariant every ours: Line {
      pairs.count(pair => pair.line == ours) == lines[..index].count(it => it == ours)
    }

    invariant every row: Row {
      pairs.count(pair => pair.theirs == row) + unpaired.count(it => it == row)
        == theirs.count(it => it == row)
    }

    guess = partners.get(index) else none
    position = if guess is some(at) and may_pair(line, unpaired[at]) { guess } else { none }
    partner = if position is some(at) { unpaired[at].take() } else { none }
    pairs.push(Pair { line, theirs: partner, position })
  }

  spec paired = pairs
  for position, row in unpaired {
    invariant pairs.sum(pair => pair.gap())
      == paired.sum(pair => pair.gap()) + unpaired[..position].sum(done => quantity_of(done))
    invariant every ours: Line {
      pairs.count(pair => pair.line == ours) == lines.count(it => it == ours)
    }

    invariant every left: Row {
      pairs.count(pair => pair.theirs == left)
        == paired.count(pair => pair.theirs == left) + unpaired[..position].count(it => it == left)
    }

    if row is not none { pairs.push(Pair { line: none, theirs: row, position }) }
  }

  pairs
}

// A guess won't do for a row that she has added or removed.
fn may_pair(line: Line, theirs: Row?) -> Bool {
  row = theirs else return false
  not line.is_added_or_removed() or PlaceName(line.identity().location) == PlaceName(row.location)
}

// A double count has the row that it `repeats`.
pub data Explanation { text: Text, repeats: Row? = none }

// Says why a pair differs, given all of the query's pairs.
pub fn explain(pair: Pair, pairs: [Pair]) -> Explanation {
  // A double count always comes with another row on the same side that names the same place. If
  // it's hers, she still has that row.
  claim if result.text == "You counted this twice" {
    pair.ours() is some(row) and result.repeats is some(twin) and any other in pairs {
      other != pair
        and other.ours() == twin
        and PlaceName(twin.location) == PlaceName(row.location)
        and other.working() is some(kept)
        and PlaceName(kept.location) == PlaceName(row.location)
    }
  }

  claim if result.text == "They counted this twice" {
    pair.theirs is some(row) and result.repeats is some(twin) and any other in pairs {
      other != pair and other.theirs == twin and PlaceName(twin.location) == PlaceName(row.location)
    }
  }

  // Two rows only agree if they have the same quantity and name the same place.
  claim if (pair.ours(), pair.theirs) is (some(ours), some(theirs)) {
    is_same_place = PlaceName(ours.location) == PlaceName(theirs.location)
    is_same_quantity = ours.quantity() == theirs.quantity()
    (result.text == "Agrees") == (is_same_quantity and is_same_place)
      and (result.text == "Same quantity, different name")
        == (is_same_quantity and not is_same_place)
  }

  if pair.is_named_apart() { return Explanation { text: "Same quantity, different name" } }

  match (pair.ours(), pair.theirs) {
    (some(ours), some(theirs)) => Explanation { text: explain_mismatch(ours, theirs) }
    (some(ours), none) => match repeated_row(ours, pair, pairs, it => it.ours_still_in_place()) {
      some(twin) => Explanation { text: "You counted this twice", repeats: twin }
      none => Explanation { text: "They never {verb_for(ours)} this" }
    }
    (none, some(theirs)) => match repeated_row(theirs, pair, pairs, it => it.theirs) {
      some(twin) => Explanation { text: "They counted this twice", repeats: twin }
      none => Explanation { text: "You never {verb_for(theirs)} this" }
    }
    (none, none) => Explanation { text: "Agrees" }
  }
}

fn verb_for(row: Row) -> Text {
  if row.is_deduction { "deducted" } else { "measured" }
}

// Finds a row that the `lone` pair's repeats. It's on the same side, and both of them have it now.
fn repeated_row(row: Row, lone: Pair, pairs: [Pair], same_side: fn(Pair) -> Row?) -> Row? {
  measurement = Measurement(row)
  found = try pairs.first_where(pair => {
    other = same_side(pair) else return false
    other.quantity() == row.quantity()
      and pair.theirs is not none
      and pair.working() is not none
      and pair != lone
      and Measurement(other) == measurement
  })

  same_side(found)
}

// An adopted pair shows her baseline, which she may have turned into another place since.
fn Pair.ours_still_in_place(self) -> Row? {
  (shown, kept) = (try @ours(), try @working())
  if shown == kept or PlaceName(shown.location) == PlaceName(kept.location) { shown } else { none }
}

fn explain_mismatch(ours: Row, theirs: Row) -> Text {
  if ours.quantity() == theirs.quantity() { return "Agrees" }
  if ours.is_deduction and not theirs.is_deduction { return "You deduct this, and they add it" }
  if theirs.is_deduction and not ours.is_deduction { return "You add this, and they deduct it" }
  if ours.dimensions().sorted() == theirs.dimensions().sorted() {
    return "You count {ours.count}, and they count {theirs.count}"
  }

  Text(
    differing(
      ours.count != theirs.count,
      ours.length != theirs.length,
      ours.width != theirs.width,
      ours.depth != theirs.depth,
    )
  )
}

table differing(count: Bool, length: Bool, width: Bool, depth: Bool) -> Str {
  true  | _     | _     | _     => "The counts and sizes differ"
  false | true  | false | false => "The lengths differ"
  false | false | true  | false => "The widths differ"
  false | false | false | true  => "The depths differ"
  _     | _     | _     | _     => "The sizes differ"
}

// Returns her take-off with the bidder's side of `pair` in it. A row that she already has keeps her
// own name for it, so that it matches other bidders' rows as it did before. Any other gets
// `new_id`.
pub fn adopt(measured: Takeoff, pair: Pair, new_id: Int) -> Takeoff {
  require pair.is_from(measured.lines)
  claim working_in(result.lines) == working_in(measured.lines) + pair.gap()
  claim baseline_in(result.lines) == baseline_in(measured.lines)

  // The line that it changes or adds keeps its baseline, which is what undoing needs.
  claim every line in result.lines {
    measured.lines.has(line)
      or (line.baseline == pair.line?.baseline
        and quantity_of(line.working) == quantity_of(pair.theirs))
  }

  line = pair.line else return measured.with_new_row(new_id, pair.theirs else return measured)
  named = line.identity()
  measured.with_working_row(line, pair.theirs.map(row => Row {
    ..row,
    drawing: named.drawing,
    location: named.location,
  }))
}
