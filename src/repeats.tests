// Returns what was guessed before each letter, or `_`. A key is the two letters before.
fn guessed(text: Str) -> Text {
  var repeats = Repeats.new(), guesses = "", key = 0
  for letter in text.bytes {
    guess = repeats.ask(0, [key, key])[0]
    guesses.push(if guess.strength > 0 { u8(guess.answer) } else { '_' })
    repeats.tell(letter)
    key = key % 256 * 256 + letter
  }

  guesses
}

test "a repeat is followed, even past a change" {
  expect guessed("abcdefgh" + "abcdXfgh") == "________" + "__cdefgh"
}

test "an answer to another question is never guessed" {
  var repeats = Repeats.new()
  for _ in 0..5 {
    _ = repeats.ask(1, [0, 0])
    repeats.tell(9)
  }

  expect repeats.ask(2, [0, 0]) == [Guess {}; 2]
}
