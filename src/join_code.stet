// The code that an instructor puts on the board, such as K7QM-2X9D.
import sha256

// This leaves out the letters and digits that are taken for each other.
const alphabet = "ABCDEFGHJKMNPQRSTUVWXYZ23456789"

// The code is as hard to guess as the seed is.
pub fn from_seed(seed: Str) -> Text {
  var letters = ""
  for byte in sha256.sha256(seed)[..8] { letters.push(alphabet[Int(byte) % alphabet.size]) }
  tidy(letters)
}

// Respells what a student typed, whatever its case, spaces and hyphens.
pub fn tidy(typed: Str) -> Text {
  var code = ""
  for char in typed.upper_ascii().chars {
    if char is not 'A'..='Z' | '0'..='9' { continue }
    if code.size == 4 { code.add("-") }
    code.push_char(char)
  }

  code
}

expect tidy(" k7qm 2x9d\n") == "K7QM-2X9D"
expect tidy("K7QM–2X9D") == "K7QM-2X9D"

test "a code reads back as itself" (seed: Text) {
  code = from_seed(seed)
  expect code.size == 9 and tidy(code.lower_ascii()) == code
}
