// The secret that gets a player's seat back. Its text is given out once, when it's made. After that
// no other module can read it, so no reply can show it.
import codec
import sha256

pub type SeatKey { text: Text }

// Returns a new key, and the text that its player has to type.
pub fn SeatKey.issue() -> (SeatKey, Text) {
  claim any Random.bytes(size) returned bytes { size == 16 and result.1 == codec.hex(bytes) }
  claim every guess: Text { result.0.matches(guess) == (guess == result.1) }

  text = codec.hex(Random.bytes(16))
  (SeatKey { text }, text)
}

pub fn SeatKey.matches(self, guess: Str) -> Bool { sha256.constant_time_eq(@text, guess) }
