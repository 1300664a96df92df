// Lays out a stream by format.stet's description. It must share no code with the real writers of
// headers and frames, so it takes only types from them.

import crc
import ./bits_back
import ./format { Ending, Method, Source }
import ./likeliest
import ./model { Model }
import ./stack { Stack }

// The checksum is that of the header, and of all the symbols up to the block's end.
pub data Block { symbols: List<u8>, ending: Ending, checksum: u32 }

pub fn header(model: Model, block_size: Size, adapts: Bool) -> List<u8> {
  (version, saved) = (if adapts { u8(4) } else { 3 }, model.to_bytes())
  concat(["BB", [version], u32(block_size).le_bytes(), u16(saved.size).le_bytes(), saved])
}

// Returns the blocks of a stream that's flushed after each run of symbols but the last.
pub fn blocks(model: Model, runs: [List<u8>], block_size: Size) -> List<Block> {
  var pieces = runs.flat_map(run => run.chunks(block_size).map(piece => copy piece))
  if (runs.last() else []).size % block_size == 0 { pieces.push([]) }

  var checked = header(model, block_size, adapts: false), all = List<Block>()
  for i, symbols in pieces {
    checked += symbols
    ending: Ending = if i == pieces.size - 1 {
      :last
    } else if symbols.size < block_size {
      :flushed
    } else {
      :full
    }

    all.push(Block { symbols, ending, checksum: crc.crc32(0, checked) })
  }

  all
}

// `models` has the stream's models so far, by slot.
pub fn Block.frame(
  self,
  source: Source,
  models: [Model],
  method: Method,
  adapts: Bool,
) -> List<u8> {
  match source {
    :stored => @stored()
    :known(slot) => {
      coded = @coded(models[slot], method)
      if slot == 0 and (not adapts or coded[0] >= 16) { coded } else { concat([[u8(slot)], coded]) }
    }
    :new(slot, model) => {
      saved = model.to_bytes()
      concat([[10, u8(slot)], u16(saved.size).le_bytes(), saved, @coded(model, method)])
    }
  }
}

pub fn Block.stored(self) -> List<u8> {
  mark = match @ending {
    :full => concat([[8]])
    :last => concat([[9], u32(@symbols.size).le_bytes()])
    :flushed => concat([[11], number(@symbols.size)])
  }

  concat([mark, @checksum.le_bytes(), @symbols])
}

fn Block.coded(self, model: Model, method: Method) -> List<u8> {
  var stack = Stack.of_word(@checksum)
  if @ending is :flushed {
    stack = Stack.from_bytes(concat([@checksum.le_bytes(), [1]])) else never
  }

  match method {
    :bits_back => bits_back.push(edit stack, model, @symbols, :keyed)
    :likeliest_path => likeliest.push(edit stack, model, @symbols)
  }

  (payload, is_short) = (stack.to_bytes(), @ending is not :full)
  tag = number(4 * payload.size + 2 * Int(is_short) + Int(method is :bits_back))
  if is_short { tag + number(@symbols.size) + payload } else { tag + payload }
}

fn number(n: Int) -> List<u8> {
  if n < 128 { [u8(n)] } else { [u8(128 + n % 128)] + number(n / 128) }
}
