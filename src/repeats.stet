// Guesses answers by following an earlier stretch of the program that looks like this one. People
// copy code and then change a name or a number, so a wrong guess doesn't end the match.
import ./channel { Guess, Strength, hash, max_strength }

data Event { question: u32, answer: u32 }

// `next` is the event that's expected to happen again. `misses` has a bit for each of the latest
// guesses that was wrong.
data Match { next: Size, length: Size, misses: u8 = 0 }

// A match is kept, in place of a later one, while it has been right this many times in a row.
const trusted_length = 16
const max_verified = 32
const slot_bits = 16

// There are two matches, which the caller looks for by different keys.
pub type Repeats {
  events: List<Event> = [],
  matches: [Match?; 2] = [none; 2],
  // For each key's hash, the position of the last event that had it, or 0.
  positions: List<u32> = List.filled(2 << slot_bits, 0),
  question: u32 = 0,
}

pub fn Repeats.new() -> Repeats { Repeats {} }

// Guesses the answer to a question. Each key is a hash of what has led up to it.
pub fn Repeats.ask(edit self, question: u32, keys: [Int; 2]) -> [Guess; 2] {
  @question = question
  var guesses = [Guess {}; 2]
  for index, key in keys {
    slot = (index << slot_bits) + ((hash([key, question]) >> 32) & ((1 << slot_bits) - 1))
    earlier = replace(edit @positions[slot], u32(@events.size))
    best = @better_match(@matches[index], earlier)
    @matches[index] = best
    if best is some(found) {
      guesses[index] = Guess { answer: @events[found.next].answer, strength: found.strength() }
    }
  }

  guesses
}

fn Repeats.better_match(self, current: Match?, earlier: Size) -> Match? {
  kept = if current is some(it) and @events[it.next].question == @question { current } else { none }
  if kept is some(it) and (it.length >= trusted_length or it.next == earlier) { return kept }
  if earlier == 0 or @events[earlier].question != @question { return kept }

  var length = 0
  while length < min(earlier, max_verified)
      and @events[earlier - 1 - length] == @events[@events.size - 1 - length] {
    length += 1
  }

  if kept is some(it) and length < it.length { return kept }
  Match { next: earlier, length }
}

// A strength is only a label for matches that are about as reliable as each other, and the mixer
// learns what each is worth. They come in three bands, by how many of the last eight guesses were
// wrong. These are the lowest of each, and within a band, a longer match is stronger. All the
// numbers are part of the format.
const after_several_misses = 1
const after_one_miss = 4
const after_no_miss = 7

fn Match.strength(self) -> Strength {
  if @misses == 0 {
    // Squaring gives two steps each time that the length doubles, from 3 right answers up to 32.
    steps = u64(@length * @length / 8).bit_width()
    after_no_miss + min(steps, max_strength - after_no_miss)
  } else if @misses.count_ones() == 1 {
    after_one_miss + min(@length / 2, 2)  // It's been right 0 or 1, 2 or 3, or more times since.
  } else {
    after_several_misses + min(@length, 2)  // It's been right 0, 1 or more times since the last.
  }
}

// Records the answer to the last question.
pub fn Repeats.tell(edit self, answer: u32) {
  @events.push(Event { question: @question, answer })
  for edit slot in @matches {
    Match { next, length, misses } = slot else continue
    is_right = @events[next].answer == answer
    slot = Match {
      next: next + 1,
      length: if is_right { length + 1 } else { 0 },
      misses: (misses <<% 1) | u8(Int(not is_right)),
    }
  }
}
