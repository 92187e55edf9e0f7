import random

// A round trip would pass if pack and unpack shared a mistake, so this places one bit at a time.
fn plain_pack(codes: [u64], width: Width) -> List<u8> {
  var bytes = List.filled((codes.size * width + 7) / 8, u8(0))
  for i, code in codes {
    for bit in 0..width {
      in_lane = i / 4 * width + bit
      at = if codes.size == 256 {
        in_lane / 64 * 256 + i % 4 * 64 + in_lane % 64
      } else {
        i * width + bit
      }

      bytes[at / 8] |= u8((code >> bit) & 1) << (at % 8)
    }
  }

  bytes
}

test "every width has the documented layout, and unpacks as either type" {
  var rng = random.new(2)
  for width in 0..=64 {
    for count in [1, 255, 256] {
      codes = List.filled_by(count, _ => rng.next())
      var packed = List.filled(packed_size(count, width), u8(0xff))
      pack(codes, width, edit packed)
      expect packed == plain_pack(codes, width)

      if count < 256 { continue }  // reader.tests unpacks short blocks.

      base = rng.next()
      expected = codes.map(code => base +% u64(i128(code) % (i128(1) << width)))
      var unsigned = List.filled(count, u64(7)), signed = List.filled(count, 7)
      unpack(packed, width, base, edit unsigned)
      unpack(packed + [255, 255], width, base, edit signed)
      expect unsigned == expected
      expect signed == expected.map(bits => Int.wrap(bits))
    }
  }
}
