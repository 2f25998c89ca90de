// Makes up places and ways to write them, so that a test knows which locations name the same place
// without reading them.
import random { Rng }
import ../../share/measure { Location }

// A word, with the numbers that follow it.
pub type Term = (Text, List<Int>)

// Its terms are sorted, so two are equal just when they're the same place.
pub type MadeUp = List<Term>

fn pick<T: Copy>(edit rng: Rng, choices: [T]) -> T { choices[rng.below(choices.size)] }

// A window always has a number here, since "Window W1" is one way to write window 1.
fn draw_term(edit rng: Rng) -> Term {
  word = pick<Text>(edit rng, ["classroom", "window", "north", "wall", "hall"])
  count = rng.between(if word == "window" { 1 } else { 0 }, 2)
  (word, List.filled_by(count, _ => pick(edit rng, [0, 1, 2, 10, 12])))
}

// Returns a place and two near misses, which now and then come out the same.
pub fn alike_places(edit rng: Rng) -> List<MadeUp> {
  place = List.filled_by(rng.between(1, 3), _ => draw_term(edit rng))
  [place, altered(edit rng, place), altered(edit rng, place)].map(terms => terms.sorted())
}

fn altered(edit rng: Rng, take terms: List<Term>) -> List<Term> {
  (one, other) = (rng.below(terms.size), rng.below(terms.size))
  match rng.below(6) {
    0 => terms.push(draw_term(edit rng))
    1 => terms.push(copy terms[one])
    2 => terms[one] = draw_term(edit rng)
    3 => terms[one].1.push(rng.between(1, 2))
    4 => terms[one].1.reverse()
    else => if not terms[one].1.is_empty() and not terms[other].1.is_empty() {
      numbers = copy terms[one].1
      terms[one].1 = replace(edit terms[other].1, numbers)
    }
  }

  terms
}

// Varies everything that should make no difference.
pub fn written(edit rng: Rng, take place: MadeUp) -> Location {
  rng.shuffle(edit place)
  var text = ""
  for (word, numbers) in place {
    spelling = pick(edit rng, spellings(word, not numbers.is_empty()))
    text.add(if rng.chance(0.3) { spelling.upper_ascii() } else { spelling })
    for index, number in numbers {
      text.add(pick<Text>(edit rng, if index == 0 { ["", " ", "-"] } else { [".", "/", " and "] }))
      text.add(number.zero_pad(rng.between(1, 2)))
    }

    text.add(pick<Text>(edit rng, [" ", ", ", " – ", " to ", " of "]))
  }

  Location.of(text) else panic("four terms are short enough")
}

fn spellings(word: Str, is_numbered: Bool) -> List<Text> {
  match word {
    "classroom" => ["classroom", "classrooms", "class"]
    "window" => ["window", "win", "w", "window w"]
    "north" if not is_numbered => ["north", "n"]
    "wall" => ["wall", "elev", "elevation"]
    else => [word]
  }
}
