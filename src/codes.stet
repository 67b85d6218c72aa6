// The code that a host passes to relatives, such as "K7QM3-XPA29". It's short enough to read out
// over the phone, and there are 30 to the power of 10 of them, so it can't be guessed.
import sha256

// This leaves out 0, 1, I, L, O and U, which are mistaken for each other or for V.
const alphabet = "23456789ABCDEFGHJKMNPQRSTVWXYZ"

pub fn random() -> Text {
  var code = ""
  for position in 0..10 {
    if position == 5 { code.add("-") }
    code.add("{Char(alphabet[Random.below(alphabet.size)])}")
  }

  code
}

// What a code is looked up by, since an index isn't private. Case, spaces and dashes don't count.
pub fn fingerprint(code: Str) -> [u8; 32] {
  sha256.sha256(code.upper_ascii().bytes.filter(byte => byte is '0'..='9' | 'A'..='Z'))
}
