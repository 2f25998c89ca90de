// The items and rows that tests share. Nothing here needs a server.
import ../../share/inputs { Entry, ItemDetails }
import ../../share/measure { Count, Dimension, Location, Row }
import ../comparison { Pair }
import ../takeoff { Takeoff }

// ## Brickwork, in m²

pub const brickwork = ItemDetails { section: "Masonry", description: "Brickwork", unit: :m2 }

pub fn wall(location: Location, length: Dimension, depth: Dimension, count: Count = 1) -> Row {
  Row { drawing: "A-101", location, count, length, depth }
}

pub fn opening(location: Location, length: Dimension, depth: Dimension, count: Count = 1) -> Row {
  Row { ..wall(location, length, depth, count), is_deduction: true }
}

pub fn on_a201(row: Row) -> Row { Row { ..row, drawing: "A-201" } }

// Both are 3 m high, so these come to 60 m² unless a length is given.
pub fn two_walls(north: Dimension = 10, south: Dimension = 10) -> List<Row> {
  [on_a201(wall("North wall", north, 3)), on_a201(wall("South wall", south, 3))]
}

// These come to 81 m².
pub fn two_walls_and_link() -> List<Row> { two_walls() + [on_a201(wall("Link", 7, 3))] }

// A wall of 60 m², less 3 m² for a window at each of these locations.
pub fn wall_with_windows(locations: [Location]) -> List<Row> {
  rows = [wall("North wall", 20, 3)] + locations.map(location => opening(location, 2, 1.5))
  rows.map(row => Row { ..row, drawing: "A-201" })
}

// These come to 100 m². The south wall is there twice, and window W2 isn't deducted.
pub fn her_rows() -> List<Row> {
  [
    wall("North wall", 14, 3), wall("South wall", 10, 3), wall("South wall", 10, 3),
    opening("Window W1", 2, 1),
  ]
}

// These come to 68.50 m². Against hers, the north wall is longer, the south wall is there once, and
// window W2 is deducted.
pub fn their_rows() -> List<Row> {
  [
    wall("N wall", 14.5, 3), wall("S wall", 10, 3), opening("W1", 2, 1),
    opening("Window W2", 2, 1.5),
  ]
}

// These come to 69 m². They have the south wall once, as Ash's do, but W2 is smaller.
pub fn birchs_rows() -> List<Row> {
  [wall("North wall", 14, 3), wall("South wall", 10, 3), opening("W1", 2, 1), opening("W2", 1, 1)]
}

// ## Cavity trays, in m

pub const trays = ItemDetails { section: "Masonry", description: "Cavity trays", unit: :m }

pub fn run_of(location: Location, length: Dimension, count: Count = 1) -> Row {
  Row { drawing: "A-201", location, count, length }
}

// These come to 20 m unless a length is given.
pub fn two_runs(north: Dimension = 10) -> List<Row> {
  [run_of("North wall", north), run_of("South wall", 10)]
}

// These come to 27 m.
pub fn tray_rows() -> List<Row> { two_runs() + [run_of("Link", 3.5, count: 2)] }

// These come to 17 m.
pub fn birchs_trays() -> List<Row> { [run_of("North wall", 10), run_of("Link", 3.5, count: 2)] }

// ## Take-offs

// Numbers the rows from 0.
pub fn entries_of(rows: [Row]) -> List<Entry> {
  List.filled_by(rows.size, id => Entry { id, row: rows[id] })
}

pub fn takeoff_of(rows: [Row]) -> Takeoff { Takeoff {}.edited(entries_of(rows)).settled() }

pub fn adopted(measured: Takeoff, pair: Pair) -> Takeoff {
  comparison.adopt(measured, pair, (measured.lines.map(line => line.id).max() else 0) + 1)
}
