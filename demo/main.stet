// Reads smudged handwriting a letter at a time. Each mark may be any letter that looks like it, and
// a reading has to spell known words. The settled text is printed in capitals.

import beam { Beam, Survivor }

const smudged = "tbe cot wemt hame "

const words: List<Text> = [
  "the", "toe", "cat", "coat", "cob", "oat", "went", "wand", "home", "hand",
]

const look_alikes: List<Text> = ["aoec", "hbk", "nmu", "dtl"]

// A state is a position in this list, and stands for the part of a word that's been read so far.
// Readings that reach the same one have the same future, so only the better needs to be kept.
const prefixes: List<Text> = all_prefixes()

fn all_prefixes() -> List<Text> {
  var all: List<Text> = [""]
  for word in words {
    for size in 1..=word.size { all.push_unique(word.first_bytes(size)) }
  }

  all
}

// Returns the state after one more letter, or none if no word is spelled that way.
fn next_state(state: u64, letter: Char) -> u64? {
  prefix = prefixes[state]
  if letter == ' ' {
    return if words.has(prefix) { 0 } else { none }
  }

  u64(try prefixes.find("{prefix}{letter}"))
}

// Returns the letters that a mark may be, each with the logarithm of its likelihood.
fn readings(mark: Char) -> List<(Char, F32)> {
  group = look_alikes.first_where(letters => letters.contains("{mark}")) else return [(mark, 0.0)]
  group.char_list().map(letter => (letter, if letter == mark { F32(-0.5) } else { F32(-2.0) }))
}

fn spell(steps: [Survivor]) -> Text {
  steps
    .map(step => if step.state == 0 { " " } else { "{prefixes[step.state].last_bytes(1)}" })
    .join("")
}

fn main() {
  var search = Beam.new(width: 4, cap: 3)
  for mark in smudged.chars {
    var scores = List<F32>(), states = List<u64>(), parents = List<u32>()
    for rank, survivor in search.survivors() {
      for (letter, likelihood) in readings(mark) {
        state = next_state(survivor.state, letter) else continue
        scores.push(survivor.score + likelihood)
        states.push(state)
        parents.push(u32(rank))
      }
    }

    search.advance(scores, states, parents)

    settled = search.settled()
    guesses = search.best_paths(3).map(path => spell(path[settled.size..]))
    Console.print("{mark}  {spell(settled).upper_ascii()}{guesses.join("|")}".trim_end())
  }
}
