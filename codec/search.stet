// Finds the cheapest way to store a block.

must only panic explicitly

import ./block { Block }
import ./fields { block_size }

pub fn cheapest(values: [u64]) -> Block {
  require 1 <= values.size <= block_size

  base = values.min() else never
  highest = values.max() else never
  if base == highest { return Block { form: :constant, count: values.size, base } }
  Block { form: :offsets, count: values.size, base, width: (highest -% base).bit_width() }
}
