// Reads a location as people write it, so that "W04, N elevation" is "North wall window 4".
import text_search

// A location without all that makes no difference. Two locations name the same place only if these
// are equal. Whatever tells the estimator that two rows are one has to go by this.
pub type PlaceName { parts: List<Part> }

// A word and the numbers that follow it. Numbers that start a location have an empty word.
data Part { word: Text, numbers: List<Text> = [] }

pub fn PlaceName.new(location: Str) -> PlaceName {
  var parts = List<Part>()
  for word in take read_words(location) {
    if is_number(word) {
      if parts.is_empty() { parts.push(Part { word: "" }) }
      parts[parts.size - 1].numbers.push(word)
    } else {
      parts.push(Part { word })
    }
  }

  // "Window W4" only says what its W stands for, so it has no more words than "W4".
  for opening in ["window", "door"] {
    if parts.any(it => it.word == opening and not it.numbers.is_empty()) {
      parts.retain(it => it.word != opening or not it.numbers.is_empty())
    }
  }

  parts.sort_by(it => (it.word[..], it.numbers[..]))
  PlaceName { parts }
}

// Room 1 may be room 1.2, but room 2.1 isn't.
fn Part.may_be(self, other: Part) -> Bool {
  shared = min(@numbers.size, other.numbers.size)
  @word == other.word and @numbers[..shared] == other.numbers[..shared]
}

fn PlaceName.may_have(self, part: Part) -> Bool { @parts.any(it => it.may_be(part)) }

// Whether the two give some word different numbers, as two classrooms do.
fn PlaceName.is_numbered_apart(self, other: PlaceName) -> Bool {
  @parts.any(ours => {
    not ours.numbers.is_empty()
      and not other.may_have(ours)
      and other.parts.any(theirs => theirs.word == ours.word and not @may_have(theirs))
  })
}

// A looser reading, for guessing which rows to set side by side. The numbers, compass points and
// grid letters are among `words` too.
pub type Place {
  pub readonly name: PlaceName,
  words: List<Text>,
  numbers: List<Text>,
  compass_points: List<Text>,
  grid_letters: List<Text>,
}

pub fn Place.new(location: Str) -> Place {
  var words = List<Text>()
  for word in take read_words(location) {
    if not words.has(word) { words.push(word) }
  }

  Place {
    name: PlaceName(location),
    numbers: words.filter(word => is_number(word)),
    compass_points: words.filter(word => word is "north" | "south" | "east" | "west"),
    grid_letters: words.filter(word => word.size == 1 and not is_number(word)),
    words,
  }
}

// Spells out short forms, and drops small words and leading zeros.
fn read_words(location: Str) -> List<Text> {
  pieces = split_up(location)
  var words = List<Text>()
  for index, piece in pieces {
    is_numbered = pieces.get(index + 1) is some(next) and is_number(next)
    word = if is_number(piece) {
      start = piece.bytes.find_where(digit => digit != '0') else (piece.size - 1)
      piece[start..]
    } else {
      spelled_out(piece, is_numbered) else piece
    }

    if not is_filler(word) { words.push(word) }
  }

  words
}

fn is_number(word: Str) -> Bool { word.bytes.all(byte => byte.is_digit()) }

// Splits at punctuation, and where letters meet digits.
fn split_up(location: Str) -> List<Text> {
  // On its own, the s of "Head's office" would be read as south.
  folded = text_search.fold(location).replace("'s", "s").replace("’s", "s")
  var spaced = "", was_digit = false
  for character in folded.chars {
    if character.is_digit() != was_digit { spaced.push(' ') }
    was_digit = character.is_digit()
    is_letter = character is 'a'..='z' | '¼'..='¾'
      or (character > '\u{bf}' and character is not '\u{2000}'..='\u{206f}')
    spaced.push_char(if was_digit or is_letter { character } else { ' ' })
  }

  spaced.words().list().map(word => Text(word))
}

table spelled_out(word: Str, is_numbered: Bool) -> Str? {
  "w"                              | true  => "window"
  "d"                              | true  => "door"
  "n"                              | false => "north"
  "s"                              | false => "south"
  "e"                              | false => "east"
  "w"                              | false => "west"
  "elevation" or "elev" or "walls" | _     => "wall"
  "win" or "windows"               | _     => "window"
  "doors"                          | _     => "door"
  "class" or "classrooms"          | _     => "classroom"
  _                                | _     => none
}

fn is_filler(word: Str) -> Bool {
  word is "the" | "to" | "of" | "in" | "at" | "on" | "and" | "ddt" | "deduct" | "opening"
}

fn is_within(part: [Text], whole: [Text]) -> Bool { part.all(word => whole.has(word)) }
fn are_nested(a: [Text], b: [Text]) -> Bool { is_within(a, b) or is_within(b, a) }

// However alike the rest is, window 3 isn't window 4, and the north wall isn't the south.
pub fn Place.contradicts(self, other: Place) -> Bool {
  not (are_nested(@numbers, other.numbers)
      and are_nested(@compass_points, other.compass_points)
      and are_nested(@grid_letters, other.grid_letters))
    or @name.is_numbered_apart(other.name)
}

// Whether one only adds words to the other.
pub fn Place.elaborates(self, other: Place) -> Bool { are_nested(@words, other.words) }

// The percentage of their words that the two share.
pub fn Place.overlap(self, other: Place) -> Int {
  shared = @words.count(word => other.words.has(word))
  if @words == other.words { 100 } else { 200 * shared / (@words.size + other.words.size) }
}
