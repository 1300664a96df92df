// Times fitting, compressing and decompressing. Set STET_CORES=1 to time one core.

import bitsback
import ../demo/machine { Machine }

const count = 64_000_000

fn main() {
  var machine = Machine.new(1)
  symbols = machine.run(count)

  start = Clock.monotonic()
  model = bitsback.fit(symbols)
  fitted = Clock.monotonic()
  packed = bitsback.compress(symbols, model)
  compressed = Clock.monotonic()
  restored = bitsback.decompress(packed.bytes)
  decompressed = Clock.monotonic()
  if restored != symbols { panic("the symbols didn't come back") }

  Console.print("{count} symbols: {packed.sizes.kept} bytes, against {packed.sizes.likeliest_path}")
  Console.print("fit         {(fitted - start).ms()} ms")
  Console.print("compress    {speed(compressed - fitted)}")
  Console.print("decompress  {speed(decompressed - compressed)}")
}

fn speed(time: Duration) -> Text {
  "{(F64(count) / 1e6 / time.float_seconds()).to_fixed(0)} million symbols a second"
}
