// Compresses arrays of signed or unsigned 64-bit integers.
//
//     bytes = intblocks.encode(readings)
//     same = intblocks.decode<Int>(bytes)
//     view = intblocks.open<Int>(bytes)
//     tenth = view.value_at(9)
//
// Each block of 256 values is stored in whichever form and width take the fewest bytes. FORMAT.md
// describes those bytes. They have no checksum, so a flipped bit can give wrong values.

pub module

// proved.stet shows that no call panics. Some guards here need claims for that, so a `must` line
// would stop users' releases, which slow/user.sh tries.

import system
import ./codec/block
import ./codec/encoder
import ./codec/fields
import ./codec/format
import ./codec/forms
import ./codec/reader { Reader }
import ./codec/view
import ./codec/word { bits_of }
import ./codec/writer

pub const block_size = fields.block_size

// Int and u64 are the Words. No other type is supported, and a narrower one would lose bits.
pub trait Word = word.Word

pub type Block = block.Block
pub type Form = forms.Form
pub type Length = block.Length
pub type Slope = forms.Slope
pub type Width = fields.Width
pub type View<T: Word> = view.View<T>

// The failures are declared here, and not in codec/, because a user's library for another language
// can't pass on one that's from a private module, even by an alias.

// The first three cases have the offset in the input of the part that's wrong.
pub type DecodeError =
  | truncated(Size)
  | malformed(Size)
  | trailing_bytes(Size)
  | wrong_type             // A value doesn't fit the type that was asked for.
  | too_many_values(Size)  // This has how many there are.

DecodeError is Shown {
  fn text(self) -> Text {
    match self {
      :truncated(offset) => "the input ends inside the part that starts at byte {offset}"
      :malformed(offset) => "the part that starts at byte {offset} can't be right"
      :trailing_bytes(offset) => "there's more data after the last block, at byte {offset}"
      :wrong_type => "a value is negative and was read as unsigned, or is too large to be signed"
      :too_many_values(count) =>
        "the input has {count} values, which is over max_values or the buffer's size"
    }
  }
}

pub type ReadError =
  | bad_position(Int)       // This has the position.
  | bad_range               // It isn't all inside the array, or it ends before it starts.
  | buffer_too_small(Size)  // This has how many values were asked for.

ReadError is Shown {
  fn text(self) -> Text {
    match self {
      :bad_position(position) => "position {position} is outside the array"
      :bad_range => "the range goes outside the array, or ends before it starts"
      :buffer_too_small(count) => "the buffer has no room for {count} values"
    }
  }
}

pub fn encode<T: Word>(values: [T]) -> List<u8> {
  claim result.size == plan(values).size
  claim format.decoded(result, T.is_signed) == bits_of(values)

  var output = List<u8>()
  plan(values).write(edit output)
  output
}

// How some values will be stored. It borrows them, so they can't change before they're written.
pub type Plan<T: Word> {
  values: [T],
  pub readonly blocks: List<Block>,
  pub readonly size: Size,  // The exact number of bytes that `write` appends.
}
  claim @blocks.size == @values.size.ceil_div(block_size)
  claim every i, chosen in @blocks {
    chosen.count == min(block_size, @values.size - i * block_size)
  }
  claim every i, chosen in @blocks { encoder.is_chosen_for(chosen, bits_of(@values), i) }
  claim @size == writer.preamble_size(@values.size) + @blocks.sum(chosen => chosen.size())

// Chooses how to store each block, which is most of the work of encoding, and writes nothing.
pub fn plan<T: Word>(values: [T]) -> Plan<T> {
  claim identical(result.values, values)

  blocks = encoder.choose(values)
  var size = writer.preamble_size(values.size)
  for i, chosen in blocks {
    // So the total can't overflow.
    invariant size <= writer.max_preamble_size + block.max_size * i

    size += chosen.size()
  }

  Plan { values, blocks, size }
}

// The type, the count, and then each block as it was chosen.
spec fn Plan.bytes(self) -> [u8] {
  claim format.decoded(result, T.is_signed) == bits_of(@values) by {
    format.array_reads_back(T.is_signed, @blocks, bits_of(@values))
  }

  format.preamble_bytes(T.is_signed, @values.size)
    + format.blocks_bytes(@blocks, bits_of(@values), 0, @blocks.size)
}

// Appends the bytes that `encode` would return.
pub fn Plan.write(self, edit output: List<u8>) {
  claim output.size == old output.size + @size
  claim output == old output + @bytes()

  output.reserve(@size)
  writer.write_preamble(T.is_signed, @values.size, edit output)
  start = output.size
  output.grow_by(@size - writer.preamble_size(@values.size), 0)
  encoder.write(@blocks, @values, edit output[start..])
}

// Whether the input is an array as FORMAT.md describes, with few enough values, which all fit in T.
spec fn can_decode<T: Word>(input: [u8], max_values: Int) -> Bool {
  format.read_as(input, T.is_signed) is some(values) and values.size <= max_values
}

// Whether all that's wrong with the input is a value that doesn't fit in T.
spec fn is_misfit<T: Word>(input: [u8], max_values: Int) -> Bool {
  format.decoded(input, not T.is_signed) is some(values)
    and values.size <= max_values
    and not format.fit_both_types(values)
}

// Returns the values that were encoded, as either type. If T can't hold one of them, it fails with
// `:wrong_type`. Damaged input fails before much is allocated. But sound input can take 1,024 times
// its size in memory, so pass `max_values` if that could be too much.
pub fn decode<T: Word>(input: [u8], max_values: Size = system.default_decode_limit) -> List<T>
    fails DecodeError {
  claim if succeeds {
    result.size <= max_values and result.size <= 128 * input.size
  }

  claim succeeds == can_decode<T>(input, max_values)
  claim if is_misfit<T>(input, max_values) { fails :wrong_type }
  claim if succeeds { format.read_as(input, T.is_signed) == bits_of(result) }

  var source = Reader.new(input)
  count = read_count_and_check_fit<T>(edit source, max_values)

  // This comes first, since a damaged count can be huge.
  parts = source.find_parts(count)
  var values = List.filled(count, T.from_bits(0))
  source.read_parts(parts, edit values)
  values
}

// Decodes into the start of the buffer, without allocating, and returns how many values there were.
// If the input is damaged, some of the buffer may have been overwritten when the call fails.
pub fn decode_into<T: Word>(input: [u8], edit buffer: [T]) -> Size fails DecodeError {
  claim succeeds == can_decode<T>(input, buffer.size)
  claim if is_misfit<T>(input, buffer.size) { fails :wrong_type and identical(buffer, old buffer) }
  claim if succeeds {
    result <= buffer.size
      and format.read_as(input, T.is_signed) == bits_of(buffer[..result])
      and identical(buffer[result..], (old buffer)[result..])
  }

  var source = Reader.new(input)
  count = read_count_and_check_fit<T>(edit source, buffer.size)
  source.read_to_end(edit buffer[..count])
  count
}

// Does what `decode_into` does, but shares a large array among the cores, which allocates a little.
// It stays on one core in an isolated task or a server's request, as `encode` and `decode` do.
pub fn decode_into_in_parallel<T: Word>(input: [u8], edit buffer: [T]) -> Size fails DecodeError {
  claim succeeds == can_decode<T>(input, buffer.size)
  claim if is_misfit<T>(input, buffer.size) { fails :wrong_type and identical(buffer, old buffer) }
  claim if succeeds {
    result <= buffer.size
      and format.read_as(input, T.is_signed) == bits_of(buffer[..result])
      and identical(buffer[result..], (old buffer)[result..])
  }

  var source = Reader.new(input)
  count = read_count_and_check_fit<T>(edit source, buffer.size)
  source.read_parts(source.find_parts(count), edit buffer[..count])
  count
}

// Returns how many values the input says that it has, without reading its blocks. If it's damaged,
// that can be huge. For a count that's been checked, use `open<T>(input).count`.
pub fn value_count(input: [u8]) -> Size fails DecodeError {
  claim every is_signed: Bool {
    if format.decoded(input, is_signed) is some(values) { succeeds and result == values.size }
  }

  // Callers size a buffer by this, even for damaged input.
  claim if succeeds { result <= 128 * input.size }

  var source = Reader.new(input)
  source.read_preamble().count
}

// Checks all of the input, and returns a view that reads parts of it without decoding the rest. It
// fails just as `decode` would with no limit.
pub fn open<T: Word>(input: [u8]) -> View<T> fails DecodeError {
  claim format.read_as(input, T.is_signed) == if succeeds { some(result.bits()) } else { none }
  claim if is_misfit<T>(input, Size.largest()) { fails :wrong_type }

  var source = Reader.new(input)
  count = read_count_and_check_fit<T>(edit source, Size.largest())
  view.of_rest<T>(source, count)
}

// Reads the preamble. For an array of the other type, it also decodes every block without keeping
// it, so that one whose values don't fit is refused before any of them is written.
fn read_count_and_check_fit<T: Word>(edit source: Reader, max_values: Size) -> Size
    fails DecodeError {
  proved require source.at == 0
  claim if succeeds {
    result <= max_values and result <= 128 * (old source).input.size
  }

  claim if succeeds {
    source.rest(result) == format.read_as((old source).input, T.is_signed)
  }

  claim if succeeds {
    format.varint_at(source.input, 1) == (u64(result), Int(source.at))
  }

  claim if fails { not can_decode<T>((old source).input, max_values) }
  claim if is_misfit<T>((old source).input, max_values) { fails :wrong_type }

  preamble = source.read_preamble()
  if preamble.count > max_values { fail :too_many_values(preamble.count) }
  if preamble.is_signed != T.is_signed { source.check_fit(preamble.count) }
  preamble.count
}
