// Sources that are drawn from the whole grammar, for other modules' tests.
import random
import ./grammar { Walk }

// Few names, so that they're often shadowed, redeclared, out of scope or built in.
const names = ["a", "b", "ball", "min", "A_b", "iffy", "_9"]
const numbers = ["0", "00", "1.50", "98765432109876543210"]
const strings = [`""`, `"a"`, `"\\"`, `"\"//"`, "\"SEL\t\r\u{0}é\""]

const gap_pieces = [
  " ", " ", "\t", "\n", "\r\n", "\r", " //\n", " // E \r\r\n", " /**/", " /*/\n\"**/",
]

fn any_of(edit rng: random.Rng, texts: [Str]) -> Text { texts[rng.below(texts.size)] }

// Takes any production of each rule until the source has `size` bytes, and then ones that end it.
fn any_source(seed: u64, size: Size) -> Text {
  var rng = random.new(seed), walk = Walk.new(), source = ""
  while walk.next() is some((_, step)) {
    text = match step {
      :rule(rule) => {
        // Nothing begins with `END`, so that picks the empty production if there is one.
        shortest = rule.production_for(:end_of_file) else rule.production_for(:number) else 0
        walk.expand(
          rule,
          if source.size < size and rng.chance(0.7) {
            rng.below(rule.production_count())
          } else {
            shortest
          },
        )
        continue
      }
      :action(_) | :token(:end_of_file) => continue
      :identifier(_) => any_of(edit rng, names)
      :token(:number) => any_of(edit rng, numbers)
      :token(:string) => any_of(edit rng, strings)
      :token(token) => "{token.text}"
    }

    source.add(text)
    for _ in 0..1 + rng.below(2) { source.add(any_of(edit rng, gap_pieces)) }
  }

  source
}

pub fn any_team(seed: u64) -> Text {
  List.filled_by(12, i => any_source(seed +% u64(i), 300)).join("")
}
