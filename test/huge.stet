// Decodes a sound array whose values take 1,024 times as much memory as its bytes.

import intblocks

fn main() {
  preamble: List<u8> = [1, 128, 128, 128, 64]
  values = intblocks.decode<Int>(preamble + List.filled(1_048_576, u8(0)))
  if values.size != 134_217_728 or values.any(value => value != 0) {
    panic("the zeros didn't come back")
  }
}
