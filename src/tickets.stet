// A ticket is the secret with which a caller returns to their search. Only its hash is saved.
import codec
import sha256

pub type TicketHash = [u8; 32]

// Returns 128 random bits, in groups of four digits so that they can be copied onto paper.
pub fn issue() -> Text {
  Random.bytes(16).chunks(2).map(pair => codec.hex(pair)).join("-")
}

// Case, spaces and hyphens don't count.
pub fn hash(ticket: Str) -> TicketHash {
  sha256.sha256(ticket.lower_ascii().replace("-", "").replace(" ", ""))
}

expect hash("0A1b 2c3d") == hash("0a1b-2c3d")
expect hash("0a1b-2c3d") != hash("0a1b-2c3e")
