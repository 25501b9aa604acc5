// Keys are only compared whole, or by how they begin. So a hash can stand for each, and then a
// search's room goes by how many keys it has, and not by their length.
import sha256

const beginning_size = 4  // in characters

// The top 16 bits are a hash of the key's beginning, and the rest are one of the whole key.
pub type Code = u64

pub fn of(key: Str) -> Code {
  (hash(key.first_chars(beginning_size)) <<% 48) | (hash(key) >> 16)
}

pub fn beginning_of(code: Code) -> u16 { u16(code >> 48) }

fn hash(text: Str) -> u64 {
  sha256.sha256(text).be64(0) else panic("a digest has 32 bytes")
}

expect beginning_of(of("mohamed")) == beginning_of(of("mohan")) and of("mohamed") != of("mohan")
