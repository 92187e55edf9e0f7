// The types of value that can be compressed. Everything else works on their 64 bits, with
// arithmetic that wraps, so no difference is too large and the sign needs no care.

must not panic

pub trait Word: Plain {
  const is_signed: Bool
  to_bits(self) -> u64 uses nothing
  from_bits(bits: u64) -> Self uses nothing
    claim result.to_bits() == bits
}

pub u64 is Word {
  is_signed = false
  fn to_bits(self) -> u64 { self }
  fn from_bits(bits: u64) -> u64 { bits }
}

pub Int is Word {
  is_signed = true
  fn to_bits(self) -> u64 { u64.wrap(self) }
  fn from_bits(bits: u64) -> Int { Int.wrap(bits) }
}

pub spec fn bits_of<T: Word>(values: [T]) -> [u64] { values.map(value => value.to_bits()) }

// Returns the value that's lowest as an unsigned number, which is the base at the full width.
pub inline fn lowest_bits<T: Word>(values: [T]) -> u64 {
  claim values.size == 0 or any value in values { value.to_bits() == result }
  claim every value in values { result <= value.to_bits() }

  var lowest = u64.max_value()
  for i, value in values {
    invariant if i == 0 {
      lowest == u64.max_value()
    } else {
      any other in values { other.to_bits() == lowest }
    }

    lowest = min(lowest, value.to_bits())
  }

  lowest
}
