// The types of value that can be compressed. Everything else works on their 64 bits, with
// arithmetic that wraps, so no difference is too large and the sign needs no care.

must not panic

pub trait Word: Plain {
  const is_signed: Bool
  to_bits(self) -> u64 uses nothing
  from_bits(bits: u64) -> Self uses nothing
    claim result.to_bits() == bits
}

pub u64 is Word {
  is_signed = false
  fn to_bits(self) -> u64 { self }
  fn from_bits(bits: u64) -> u64 { bits }
}

pub Int is Word {
  is_signed = true
  fn to_bits(self) -> u64 { u64.wrap(self) }
  fn from_bits(bits: u64) -> Int { Int.wrap(bits) }
}

pub spec fn bits_of<T: Word>(values: [T]) -> [u64] { values.map(value => value.to_bits()) }
