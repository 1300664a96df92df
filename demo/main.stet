// Compresses a day of a machine's status symbols, or the file that you name, and shows the model
// that was found and what each method costs.

import bitsback { Model, Sizes, Stack }
import io
import ./machine { Machine }

fn main() {
  symbols = match Env.args() {
    [path] => io.read("{path}")
    else => {
      var machine = Machine.new(1)
      machine.run(86_400)
    }
  }

  model = bitsback.fit(symbols)
  print_model(model)
  print_guesses(model, symbols.first_items(72))

  packed = bitsback.compress(symbols, model)
  print_sizes(packed.sizes)
  Console.print("The symbols came back: {bitsback.decompress(packed.bytes) == symbols}")

  // On a stack of your own, the coder draws its path from whatever is already there.
  note = "lent to the coder"
  block = symbols.first_items(1000)
  var stack = Stack.new()
  stack.push_bytes(note)
  bitsback.push_symbols(edit stack, model, block)
  _ = bitsback.pop_symbols(edit stack, model, block.size)
  Console.print("So did the borrowed bits: \"{stack.pop_bytes(note.size).utf8_lossy()}\"")
}

fn print_model(model: Model) {
  Console.print("mood   stays   commonest symbols")
  for state in 0..model.states() {
    commonest = List
      .filled_by(256, symbol => u8(symbol))
      .sorted_by(symbol => -Int(model.output_frequency(state, symbol)))
      .first_items(4)
      .map(symbol => "{visible(symbol)} {percent(model.output_frequency(state, symbol))}")
    stays = percent(model.transition_frequency(state, state))
    Console.print("{state}     {stays}   {commonest.join("    ")}")
  }
}

fn print_guesses(model: Model, symbols: [u8]) {
  states = bitsback.likeliest_states(model, symbols)
  Console.print("\nfirst symbols    {symbols.map(visible).join("")}")
  Console.print("likeliest moods  {states.map(state => "{state}").join("")}\n")
}

fn print_sizes(sizes: Sizes) {
  print_size("as they came", sizes.symbols)
  print_size("likeliest path", sizes.likeliest_path)
  print_size("bits-back", sizes.bits_back)
  print_size("kept", sizes.kept)
  Console.print(
    "Each coded size includes {sizes.model_bytes} bytes of model and {sizes.starting_bits} starting bits."
  )
  Console.print(
    "Bits-back coding won {sizes.bits_back_blocks} of {sizes.blocks.with_noun("block", "blocks")}.\n"
  )
}

fn print_size(name: Str, bytes: Int) {
  Console.print("{name.pad_end(15)}{bytes.with_commas().pad_start(12)} bytes")
}

fn percent(frequency: u32) -> Text { "{(F64(frequency) / 655.36).to_fixed(1).pad_start(5)}%" }

fn visible(symbol: u8) -> Text {
  if symbol is ' '..='~' { "{Char(symbol)}" } else { "?" }
}
