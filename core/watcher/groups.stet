// Sorts an adapting stream's recent blocks into long ones and short ones, which are judged apart.
// Naming a model costs each block a byte, so in one average, a burst of flushes would hide what the
// long blocks could save.

import parallel
import ../chances { Chances }
import ../estimates { Tally, mark_bits }
import ../fitting

// A block is short if the typical one is over this many times as long.
const shortness = 4

// If a tally takes more bits than this for each symbol, only the pairs of a window show its order.
const many_codes_bits = 6.0

// No saving counts until it has passed about what the smallest useful model takes.
pub const min_model_bits = 160.0

// What a block took. The fields are narrow, since a window can have 65,536 blocks.
pub data Block { size: u32, bits: F32 }

// Some blocks, joined. Estimates take each to have their average size.
pub data Group {
  symbols: List<u8> = [],
  blocks: Size = 0,
  bits: F64 = 0.0,

  // For short blocks, what the long ones took. A saving has to matter beside that too.
  long_bits: F64 = 0.0,
}

pub fn is_dwarfed(size: Size, typical: Size) -> Bool { size * shortness < typical }

// Returns the long ones among the blocks that end `symbols`, and then the short ones if there are
// any.
pub fn of(symbols: [u8], blocks: [Block]) -> List<Group> {
  require blocks.sum(block => Int(block.size)) <= symbols.size

  total = blocks.sum(block => Int(block.size))

  // The size of the block that a symbol is in, on average.
  typical = blocks.sum(block => Int(block.size) * block.size) / max(total, 1)

  var long = Group {}, short = Group {}, at = symbols.size - total
  for block in blocks {
    edit group = if is_dwarfed(block.size, typical) { short } else { long }
    group.symbols.extend(symbols[at..][..block.size])
    group.blocks += 1
    group.bits += F64(block.bits)
    at += block.size
  }

  short.long_bits = long.bits
  if short.blocks == 0 { [long] } else { [long, short] }
}

pub fn Group.block_size(self) -> Size { max(@symbols.size / @blocks, 1) }

pub fn Group.bits_by(self, models: [Chances]) -> F64 {
  estimates.of_blocks(models, @symbols, @block_size())
}

// Returns as much as `estimates.are_alike` can compare.
pub fn Group.sample(self) -> List<u8> {
  concat(fitting.sample(@symbols, estimates.max_predicted_size / 2))
}

fn Group.has_many_codes(self) -> Bool {
  sample = @sample()
  Tally.of(sample).bits() > many_codes_bits * F64(sample.size)
}

// Returns how much more the symbols take than they would if the predictor took over each piece that
// it's better at, as a share of the latter.
pub fn Group.lag(self, models: [Chances]) -> F64 {
  block_size = @block_size()
  most = estimates.max_predicted_size
  piece_size = if block_size < most { most - most % block_size } else { most }
  pieces = @symbols.chunks(piece_size).list()
  (now, predicted) = parallel.both_complete(
    () => parallel.map(pieces, piece => estimates.of_blocks(models, piece, block_size)),
    () => if @has_many_codes() {
      estimates.by_pairs(@symbols, piece_size)
    } else {
      parallel.map(pieces, piece => estimates.by_recent_symbols(piece))
    },
  )

  var best = @long_bits + min_model_bits
  for i, piece in pieces {
    best += min(now[i], predicted[i] + mark_bits * F64(piece.size.ceil_div(block_size)))
  }

  max((now.sum() + @long_bits) / best - 1.0, 0.0)
}
