// Reads a location as people write it, so that "W04, N elevation" is "North wall window 4".
import text_search

// The numbers, compass points and grid letters are among `words` too.
pub type Place {
  words: List<Text>,
  numbers: List<Text>,
  compass_points: List<Text>,
  grid_letters: List<Text>,
}

pub fn Place.new(location: Str) -> Place {
  pieces = split_up(location)
  var words = List<Text>()
  for index, piece in pieces {
    is_numbered = pieces.get(index + 1) is some(next) and next.to_int() is not none
    word = if piece.to_int() is some(number) {
      "{number}"
    } else {
      Text(spelled_out(piece, is_numbered) else piece)
    }

    if not is_filler(word) and not words.has(word) { words.push(word) }
  }

  Place {
    numbers: words.filter(word => word.to_int() is not none),
    compass_points: words.filter(word => word is "north" | "south" | "east" | "west"),
    grid_letters: words.filter(word => word.size == 1 and word.to_int() is none),
    words,
  }
}

// Splits at punctuation, and where letters meet digits.
fn split_up(location: Str) -> List<Text> {
  var spaced = "", was_digit = false
  for character in text_search.fold(location).chars {
    if character.is_digit() != was_digit { spaced.push(' ') }
    was_digit = character.is_digit()
    is_letter =
      character is 'a'..='z' or (character > '\u{bf}' and character is not '\u{2000}'..='\u{206f}')
    spaced.push_char(if was_digit or is_letter { character } else { ' ' })
  }

  spaced.words().list().map(word => Text(word))
}

table spelled_out(word: Str, is_numbered: Bool) -> Str? {
  "w"                              | true  => "window"
  "d"                              | true  => "door"
  "n"                              | false => "north"
  "s"                              | false => "south"
  "e"                              | false => "east"
  "w"                              | false => "west"
  "elevation" or "elev" or "walls" | _     => "wall"
  "win" or "windows"               | _     => "window"
  "doors"                          | _     => "door"
  "class" or "classrooms"          | _     => "classroom"
  _                                | _     => none
}

fn is_filler(word: Str) -> Bool {
  word is "the" | "to" | "of" | "in" | "at" | "on" | "and" | "ddt" | "deduct" | "opening"
}

fn is_within(part: [Text], whole: [Text]) -> Bool { part.all(word => whole.has(word)) }
fn are_nested(a: [Text], b: [Text]) -> Bool { is_within(a, b) or is_within(b, a) }

// However alike the rest is, window 3 isn't window 4, and the north wall isn't the south.
pub fn Place.contradicts(self, other: Place) -> Bool {
  not (are_nested(@numbers, other.numbers)
    and are_nested(@compass_points, other.compass_points)
    and are_nested(@grid_letters, other.grid_letters))
}

// Whether one only adds words to the other.
pub fn Place.elaborates(self, other: Place) -> Bool { are_nested(@words, other.words) }

// The percentage of their words that the two share.
pub fn Place.overlap(self, other: Place) -> Int {
  shared = @words.count(word => other.words.has(word))
  if @words == other.words { 100 } else { 200 * shared / (@words.size + other.words.size) }
}
