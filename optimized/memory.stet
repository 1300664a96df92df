// Checks that the memory that an adapting stream needs doesn't grow with its length or its models.
// The runtime counts each byte that an isolated task holds, and stops the task at its limit.

import bitsback { BlockSize, Decoder, Encoder, Model, Stack }
import crc
import random
import tasks
import ../core/format { Frame, Header }
import ../demo/machine { Machine }

pub fn check_all() {
  var machine = Machine.new(7), rng = random.new(7)
  sample = machine.run(100_000)
  model = bitsback.fit(sample[..4000], states: 8)

  // A fit takes about 2.7 MB, and each of these models 7 KB, so keeping them all would go over.
  tasks.isolated(limits: tasks.Limits { memory: 3_200_000 }, () => {
    sizes = pipe(model, 300, 200, i => sample[..300].map(symbol => symbol +% u8(i + 1)))
    if sizes.new_models < 150 { panic("only {sizes.new_models} models were sent") }
  })

  // So would keeping these 4 million symbols, or their 2 MB of frames.
  noise = rng.bytes(1000)
  tasks.isolated(limits: tasks.Limits { memory: 3_200_000 }, () => {
    _ = pipe(model, 1000, 4000, i => if i % 2 == 0 { copy sample[i * 20..][..1000] } else { noise })
  })

  // Eight of these models take about 400 KB, and 5,000 would take 250 MB.
  tasks.isolated(limits: tasks.Limits { memory: 700_000 }, () => decode_forgery(model, 5000))
}

// Sends blocks from an encoder straight to a decoder.
fn pipe(
  model: Model,
  block_size: BlockSize,
  count: Size,
  block: fn(Int) -> List<u8>,
) -> bitsback.Sizes {
  var encoder = Encoder.new(model, block_size, adapt: true), decoder = Decoder.new()
  for i in 0..count {
    symbols = block(i)
    decoder.write(encoder.write(symbols))
    if decoder.next() != symbols { panic("block {i} didn't come back") }
  }

  encoder.finish().sizes
}

// No encoder would write this, since every block has one symbol and a new model.
fn decode_forgery(model: Model, count: Size) {
  header = Header { model, block_size: 1, adapts: true }.to_bytes()
  var decoder = Decoder.new(), checksum = format.header_checksum(header)
  decoder.write(header)
  for i in 0..count {
    checksum = crc.crc32(checksum, ".")
    var stack = Stack.of_word(checksum)
    bitsback.push_symbols(edit stack, model, ".")
    payload = stack.to_bytes()
    source = format.Source.new(1 + i % 7, copy model)
    decoder.write(
      Frame { source, method: :bits_back, count: 1, ending: :full, payload }.to_bytes(adapts: true)
    )
    if decoder.next() != ".".bytes { panic("forged block {i} didn't come back") }
  }
}
