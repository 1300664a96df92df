// What earlier versions wrote. Never write these files or these bytes again: if a test fails, then
// so would someone's saved data.

import bitsback { Model, Stack }
import codec
import crc
import ../core/format
import ../core/samples
import ../demo/machine { Machine }
import ./adapting { a_bit_of_everything }
import ./flushing { few_runs }

const saved = embed "../stored/"

fn bytes_of(name: Str) -> List<u8> {
  (_, bytes) = saved.first_where(file => file.0 == name) else never
  copy bytes
}

test "saved streams still decode, with blocks that bits-back coding won" {
  var machine = Machine.new(1)
  day = machine.run(6000)
  expect bitsback.decompress(bytes_of("day_plain.bb"), 6000) == day[..3000]
  expect bitsback.decompress(bytes_of("day_flushed.bb"), 6000) == day[..3000]
  expect bitsback.decompress(bytes_of("day_adapting.bb"), 6000)
    == day[..2000] + day[2000..].map(symbol => symbol ^ 64)
}

test "a flipped bit can't pass one version off as another" {
  var bytes = bytes_of(each("day_plain.bb", "day_adapting.bb", "states_1.bb", "states_1.3.bb"))
  bytes[2] ^= u8(1) << each(0..8)
  expect bitsback.decompress(bytes, 6000) fails _
}

test "a saved stack still pops by the same calls, and is still pushed the same way" {
  model = Model.from_bytes(bytes_of("phases.model")) else never
  symbols = List.filled_by(1_000_000, i => u8(i / 3000 % 5))
  var stack = Stack.from_bytes(bytes_of("phases.stack")) else never
  expect bitsback.pop_block(edit stack, model, symbols.size) == symbols
  expect stack.pop_bytes(6) == "a note".bytes and stack == Stack.new()

  stack.push_bytes("a note")
  bitsback.push_block(edit stack, model, symbols)
  expect stack.to_bytes() == bytes_of("phases.stack")
}

test "a stream that was written earlier still decodes" {
  symbols = "aaaaaaabaaaabbcbbabcbbbcaaaaaaabaaabaaaacbbbbcbabbaaaaab?"
  header = "32000000230002ca9907b266016080b00680cc01019ce6cc0196b306016080cc0180e40480cc01019b"
  older = "424201{header}309c101f95ec61a92869dc0b1c1e07052f74d44ad723"
  newer = "424203{header}2d0fae4439f0428d9b3649bd1e074b11e83d376930"
  expect codec.hex(bitsback.compress(symbols, samples.blurry_model(), 50).bytes) == newer
  expect bitsback.decompress(codec.from_hex(each(older, newer)) else never, 1000) == symbols.bytes
}

// Version 1 wrote each NAME.bb, and version 3 wrote NAME.3.bb.
//
// Adding floats in another order moves the end of a span only once in a few hundred symbols, so
// they're long. The first eight have one model of each size, in which every term of every sum
// counts. Each also has a run of symbols that its model never saw.
//
// The checksum is the CRC-32 of the symbols that were compressed.
table Stored   | symbols: Int | checksum: u32 | bits_back_blocks: Int {
  states_1     | 4000         | 0x838d_7c29   | 0
  states_2     | 4000         | 0x30b2_1fa9   | 2
  states_3     | 4000         | 0xed64_6584   | 2
  states_4     | 4000         | 0xfb12_6f80   | 2
  states_5     | 4000         | 0xb49b_99ee   | 2
  states_6     | 4000         | 0x872a_6bb2   | 2
  states_7     | 4000         | 0xca64_c24c   | 2
  states_8     | 4000         | 0x725b_d375   | 2
  lopsided     | 4000         | 0x498f_c924   | 1   // Eight states, with chances down to 2^-16.
  short_blocks | 2000         | 0xfcbc_8a27   | 36  // Of 41, the last of which is empty.
}

test "long stored streams still decode, and are still written the same way" {
  stored = each(Stored.all)
  (older, bytes) = (bytes_of("{stored.name}.bb"), bytes_of("{stored.name}.3.bb"))
  symbols = bitsback.decompress(bytes)
  expect bitsback.decompress(older) == symbols
  expect symbols.size == stored.symbols and crc.crc32(0, symbols) == stored.checksum

  :whole(header, _) = format.read_header(bytes) else never
  packed = bitsback.compress(symbols, header.model, header.block_size)
  expect packed.bytes == bytes and packed.sizes.bits_back_blocks == stored.bits_back_blocks
}

// Version 2 wrote this. A later encoder may choose other models, so it's only decoded.
test "an adapting stream that was written earlier still decodes" {
  expect bitsback.decompress(bytes_of("adapting.bb")) == a_bit_of_everything()
}

test "flushed streams that were written earlier still decode" {
  (version, middle) = each(
    (1, "1e015b168deef0d003360426a87e23609194ea8328dd4803"),
    (2, "0b0129db9eb73f0b042672d7135758595a"),
    (3, "1e0129379312ab50033604628614cf7ab3d57fab10a5d104"),
    (4, "0b016debe57d3f0b044fd3b0945758595a"),
  )

  header = "42420{version}0a000000230002ca9907b266016080b00680cc01019ce6cc0196b306016080cc0180e40480cc01019b"
  stored = header
    + if version <= 2 {
      "1a09d5018a37f2041896f145105ff81a06ccfff7ab0c02{middle}1602585aef5c1d1300d82b56e3"
    } else {
      "1a09fd651f5b3c04185dde52778a5e1a06e4df8bc55b03{middle}16024645568a1e1300c1fab8f6"
    }

  expect bitsback.decompress(codec.from_hex(stored) else never) == few_runs().join("").bytes
  if version >= 3 {
    expect codec.hex(flushing.parts_of(few_runs(), version == 4).flatten()) == stored
  }
}
