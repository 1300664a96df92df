// Checks that the memory that a stream needs doesn't grow with its length or its models.

import bitsback { BlockSize, Decoder, Model, Sizes, Stack }
import crc
import random
import tasks
import unix
import ../core/format { Frame, Header }
import ../demo/machine { Machine }
import ../test/helpers/checks { check, check_size }
import ../test/helpers/pipe { Pipe }

fn main() {
  var machine = Machine.new(7)
  sample = machine.run(400_000)
  model = bitsback.fit(sample[..20_000])
  check_all_cores(model, sample)
  check_one_core(model, sample)
  check_adapting()
}

// Sends `count` pieces of a sample, each from another place in it.
fn send(edit pipe: Pipe, sample: [u8], piece_size: Size, count: Size, flush: Bool = false) {
  for i in 0..count {
    pipe.write(sample[i * 7919 % (sample.size - piece_size)..][..piece_size])
    if flush { _ = pipe.flush() }
  }
}

// On several cores we can only ask the system, which also counts the freed memory that the
// allocator keeps. Small blocks make that small, and so does running this check first.
fn check_all_cores(model: Model, sample: [u8]) {
  var pipe = Pipe.new(model, 1024, records: false)
  send(edit pipe, sample, piece_size: 16_000, count: 1000)
  before = resident_bytes()
  send(edit pipe, sample, piece_size: 16_000, count: 5000)
  growth = resident_bytes() - before
  _ = pipe.finish()
  check_size(growth, 4 << 20, "the memory for 80 million more symbols")
}

// The runtime counts each byte that an isolated task holds, and stops the task at its limit.
fn check_one_core(model: Model, sample: [u8]) {
  // Keeping even one byte for each of these 200,000 blocks, or for each call, would go over.
  tasks.isolated(limits: tasks.Limits { memory: 200_000 }, () => {
    var pipe = Pipe.new(model, 16, records: false)
    send(edit pipe, sample, piece_size: 15, count: 213_334)
    _ = pipe.finish()
  })

  // The same goes for flushes, whose blocks take only the memory of their own symbols.
  tasks.isolated(limits: tasks.Limits { memory: 200_000 }, () => {
    var pipe = Pipe.new(model, 65_536, records: false)
    send(edit pipe, sample, piece_size: 3, count: 200_000, flush: true)
    _ = pipe.finish()
  })

  // A block of the default size takes 2 MB, and this stream has over 4 MB even when it's
  // compressed.
  tasks.isolated(limits: tasks.Limits { memory: 3 << 20 }, () => {
    var pipe = Pipe.new(model, 65_536, records: false)
    send(edit pipe, sample, piece_size: 300_000, count: 100)
    _ = pipe.finish()
  })
}

fn resident_bytes() -> Int {
  :ok(process) = unix.Machine.process(unix.Process.pid()) else panic("this process is running")
  process.memory else panic("the system reports a process's memory")
}

fn check_adapting() {
  var machine = Machine.new(7), rng = random.new(7)
  sample = machine.run(100_000)
  model = bitsback.fit(sample[..4000], states: 8)

  // A fit takes about 2.7 MB, and each of these models 7 KB, so keeping them all would go over.
  tasks.isolated(limits: tasks.Limits { memory: 3_200_000 }, () => {
    sizes = send_blocks(model, 300, 200, i => sample[..300].map(symbol => symbol +% u8(i + 1)))
    check(sizes.new_models >= 150, "sending 150 models")
  })

  // So would keeping these 4 million symbols, or their 2 MB of frames.
  noise = rng.bytes(1000)
  tasks.isolated(limits: tasks.Limits { memory: 3_200_000 }, () => {
    _ = send_blocks(model, 1000, 4000, i => if i % 2 == 0 {
      copy sample[i * 20..][..1000]
    } else {
      noise
    })
  })

  // Eight of these models take about 400 KB, and 5,000 would take 250 MB.
  tasks.isolated(limits: tasks.Limits { memory: 700_000 }, () => decode_forgery(model, 5000))
}

// Writes whole blocks to an adapting stream, and checks that each comes out at once.
fn send_blocks(
  model: Model,
  block_size: BlockSize,
  count: Size,
  block: fn(Int) -> List<u8>,
) -> Sizes {
  var pipe = Pipe.new(model, block_size, adapt: true, records: false)
  for i in 0..count {
    pipe.write(block(i))
    check(pipe.received() == (i + 1) * block_size, "block {i}")
  }

  pipe.finish().sizes
}

// No encoder would write this, since every block has one symbol and a new model.
fn decode_forgery(model: Model, count: Size) {
  header = Header { model, block_size: 1, adapts: true }.to_bytes()
  var decoder = Decoder.new(), checksum = format.header_checksum(header)
  decoder.write(header)
  for i in 0..count {
    checksum = crc.crc32(checksum, ".")
    var stack = Stack.of_word(checksum)
    bitsback.push_symbols(edit stack, model, ".")
    payload = stack.to_bytes()
    source = format.Source.new(1 + i % 7, copy model)
    decoder.write(
      Frame { source, method: :bits_back, count: 1, ending: :full, payload }.to_bytes(adapts: true)
    )
    check(decoder.next() == ".".bytes, "forged block {i}")
  }
}
