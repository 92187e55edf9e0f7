// A slow and obvious version of FORMAT.md, which uses none of the package's code. Its arithmetic is
// exact, and is reduced modulo 2^64 only where the format says so.

const modulus = i128(1) << 64

fn unsigned(n: i128) -> i128 { (n % modulus + modulus) % modulus }

fn signed(n: i128) -> i128 { unsigned(n + modulus / 2) - modulus / 2 }

fn floor_div(n: i128, d: i128) -> i128 { (n - (n % d + d) % d) / d }

fn zigzag(n: i128) -> i128 {
  if n >= 0 { 2 * n } else { -2 * n - 1 }
}

fn from_zigzag(n: i128) -> i128 {
  if n % 2 == 0 { n / 2 } else { -(n + 1) / 2 }
}

fn varint(n: i128) -> List<u8> {
  if n < 128 { [u8(n)] } else { concat([[u8(128 + n % 128)], varint(n / 128)]) }
}

fn signed_varint(n: i128) -> List<u8> { varint(zigzag(signed(n))) }

fn run_size(count: Int, width: Int) -> Int { (count * width).ceil_div(8) }

// Returns the bytes for unsigned values.
pub fn encode(values: [u64]) -> List<u8> {
  concat([[0], varint(values.size)]) + values.chunks(256).map(encode_block).flatten()
}

// One way to store a block. `start` has its bytes before the base.
type Offer { start: List<u8>, items: List<i128>, base: i128, width: Int, size: Int }

// Prices everything that's offered, in the order that settles a tie, and writes the cheapest.
fn encode_block(block: [u64]) -> List<u8> {
  values = block.map(value => i128(value))
  if values.all(value => value == values[0]) { return concat([[0], signed_varint(values[0])]) }

  half = values.size / 2
  rise = List.filled_by(half, i => signed(values[i + half] - values[i])).sorted()[half / 2]
  slope = floor_div(256 * rise, half)
  whole = floor_div(slope, 256)
  from_line = List.filled_by(values.size, i => values[i] - floor_div(slope * i, 256))
  differences = List.filled_by(values.size - 1, i => values[i + 1] - values[i])

  offsets = offers([1], values, values.size)
  in_order = offsets.filter(offer => offer.width == 64)
    + offsets
    + offers(concat([[3], signed_varint(whole), [u8(slope - 256 * whole)]]), from_line, values.size)
    + offers(concat([[2], signed_varint(values[0])]), differences, values.size)
  least = in_order.map(offer => offer.size).min() else never
  write(in_order.first_where(offer => offer.size == least) else never, values.size)
}

// Returns a form's offer at each width, with the usual width first.
fn offers(start: [u8], items: [i128], count: Int) -> List<Offer> {
  bases = items.map(item => u64(unsigned(item))).sorted()
  held = bases.map(base => held_by_width(base, bases))
  by_width = List.filled_by(65, width => {
    var best = 0
    for i in 0..bases.size {
      if held[i][width] > held[best][width] { best = i }
    }

    base = i128(bases[best])
    Offer { start, items, base, width, size: start.size + size_with(items, count, base, width) }
  })

  most = (7 * items.size).ceil_div(8)
  var usual = 0
  if not held.any(row => row[0] >= items.size - most + 2) {
    while not held.any(row => row[usual] >= most) { usual += 1 }
  }

  by_width[usual..=usual] + by_width
}

// Returns how many items are within each width of the base.
fn held_by_width(base: u64, items: [u64]) -> [Int; 65] {
  var held = [0; 65]
  for item in items { held[(item -% base).bit_width()] += 1 }
  for width in 1..=64 { held[width] += held[width - 1] }
  held
}

fn size_with(items: [i128], count: Int, base: i128, width: Int) -> Int {
  outliers = items.filter(item => unsigned(item - base) >= i128(1) << width)
  size = signed_varint(base).size + 2 + run_size(count, width)
  largest = outliers.map(item => zigzag(signed(item - base) >> width)).max() else return size
  size + 1 + outliers.size + run_size(outliers.size, u64(largest).bit_width())
}

fn write(offer: Offer, count: Int) -> List<u8> {
  var codes = List.filled(count - offer.items.size, i128(0))
  var positions = List<u8>(), patches = List<i128>()
  for item in offer.items {
    distance = unsigned(item - offer.base)
    if distance >= i128(1) << offer.width {
      positions.push(u8(codes.size))
      patches.push(zigzag(signed(distance) >> offer.width))
    }

    codes.push(distance)
  }

  var bytes = offer.start + signed_varint(offer.base) + [u8(offer.width), u8(patches.size)]
  patch_width = u64(patches.max() else 0).bit_width()
  if patches.size > 0 { bytes.push(u8(patch_width)) }
  bytes + bytes_of_codes(codes, offer.width) + positions + bytes_of_run(patches, patch_width)
}

fn bytes_of_run(numbers: [i128], width: Int) -> List<u8> {
  var bytes = List.filled(run_size(numbers.size, width), u8(0))
  for bit in 0..numbers.size * width {
    bytes[bit / 8] |= u8((numbers[bit / width] >> (bit % width)) & 1) << (bit % 8)
  }

  bytes
}

fn bytes_of_codes(codes: [i128], width: Int) -> List<u8> {
  if codes.size < 256 { return bytes_of_run(codes, width) }

  runs =
    List.filled_by(4, lane => bytes_of_run(List.filled_by(64, i => codes[4 * i + lane]), width))
  List.filled_by(32 * width, i => runs[i / 8 % 4][i / 32 * 8 + i % 8])
}

type Input { bytes: [u8], at: Int = 0 }

fn Input.take_bytes(edit self, size: Int) -> List<u8> {
  @at += size
  @bytes[@at - size..@at].list()
}

fn Input.byte(edit self) -> Int { @take_bytes(1)[0] }

fn Input.varint(edit self) -> i128 {
  byte = @byte()
  if byte < 128 { byte } else { byte - 128 + 128 * @varint() }
}

fn Input.signed_varint(edit self) -> i128 { from_zigzag(@varint()) }

fn run_of(bytes: [u8], count: Int, width: Int) -> List<i128> {
  List.filled_by(count, i => {
    var number = i128(0)
    for bit in reverse i * width..(i + 1) * width {
      number = 2 * number + ((bytes[bit / 8] >> (bit % 8)) & 1)
    }

    number
  })
}

fn Input.codes(edit self, count: Int, width: Int) -> List<i128> {
  bytes = @take_bytes(run_size(count, width))
  if count < 256 { return run_of(bytes, count, width) }

  var runs = List.filled(4, List<u8>())
  for i, byte in bytes { runs[i / 8 % 4].push(byte) }
  lanes = runs.map(run => run_of(run, 64, width))
  List.filled_by(256, i => lanes[i % 4][i / 4])
}

fn Input.items(edit self, count: Int) -> List<i128> {
  base = @signed_varint()
  width = @byte()
  patch_count = @byte()
  patch_width = if patch_count > 0 { @byte() } else { 0 }
  var items = @codes(count, width).map(code => base + code)
  positions = @take_bytes(patch_count)
  patches = run_of(@take_bytes(run_size(patch_count, patch_width)), patch_count, patch_width)
  for i, patch in patches {
    items[positions[i]] += from_zigzag(patch) * (i128(1) << width)
  }

  items
}

fn Input.block(edit self, count: Int) -> List<i128> {
  form = @byte()
  match form {
    0 => List.filled(count, @signed_varint())
    1 => @items(count)
    2 => {
      first = @signed_varint()
      items = @items(count)
      List.filled_by(count, i => first + items[1..i + 1].sum())
    }
    3 => {
      whole = @signed_varint()
      slope = 256 * whole + @byte()
      items = @items(count)
      List.filled_by(count, i => items[i] + floor_div(slope * i, 256))
    }
    else => panic("there's no form {form}")
  }
}

// Returns the bits of each value. The bytes have to be well formed.
pub fn decode(bytes: [u8]) -> List<u64> {
  var input = Input { bytes, at: 1 }, values = List<u64>()
  count = Int(input.varint())
  while values.size < count {
    values.append(input.block(min(256, count - values.size)).map(value => u64(unsigned(value))))
  }

  expect input.at == bytes.size
  values
}
