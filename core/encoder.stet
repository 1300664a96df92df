// Writes a stream a block at a time. Each block is coded by both methods, and the smaller is kept.

import crc
import parallel
import ./bits_back
import ./format { BlockSize, Frame, Header, Method, starting_bits }
import ./likeliest
import ./model { Model }
import ./stack { Stack }

pub const default_block_size = 65_536

// How many blocks are coded side by side, so that a long write needs no more memory than its
// result.
const batch_size = 256

// The first three are the bytes of a whole stream, with its header, model and starting bits.
pub data Sizes {
  kept: Int,            // What was written.
  bits_back: Int,       // If every block had used bits-back coding.
  likeliest_path: Int,  // If every block had sent its likeliest path.
  model_bytes: Int,
  starting_bits: Int = 0,
  symbols: Int = 0,
  blocks: Int = 0,
  bits_back_blocks: Int = 0,  // The blocks for which bits-back coding was smaller.
}

pub data Compressed { bytes: List<u8>, sizes: Sizes }

pub unique type Encoder {
  header: Header,
  waiting: List<u8>,  // The symbols of a block that isn't full yet.
  unsent: List<u8>,
  checksum: u32,
  sizes: Sizes,
  pub readonly sent: Int,  // How many bytes `write` has returned.
}
  claim @waiting.size < @header.block_size
  claim @sizes.kept == @sent + @unsent.size
  claim @sizes.kept <= min(@sizes.bits_back, @sizes.likeliest_path)

pub fn Encoder.new(take model: Model, block_size: BlockSize = default_block_size) -> Encoder {
  claim result.sent == 0

  model_bytes = model.to_bytes().size
  header = Header { model, block_size }
  unsent = header.to_bytes()
  size = unsent.size
  sizes = Sizes { kept: size, bits_back: size, likeliest_path: size, model_bytes }
  Encoder { header, waiting: [], checksum: crc.crc32(0, unsent), unsent, sizes, sent: 0 }
}

// Takes the next symbols, and returns the bytes that are ready. They don't depend on how the
// symbols are divided among calls, but the blocks of one call are coded on several cores.
pub fn Encoder.write(edit self, symbols: [u8]) -> List<u8> {
  claim @sent == old @sent + result.size

  block_size = @header.block_size
  room = block_size - @waiting.size
  if symbols.size < room {
    @waiting.extend(symbols)
  } else {
    first = replace(edit @waiting, []) + symbols[..room]
    end = symbols.size - (symbols.size - room) % block_size
    var batch: List<[u8]> = [first[..]]
    for block in symbols[room..end].chunks(block_size) {
      batch.push(block)
      if batch.size == batch_size { @add_blocks(replace(edit batch, [])) }
    }

    @add_blocks(batch)
    @waiting.extend(symbols[end..])
  }

  @sent += @unsent.size
  replace(edit @unsent, [])
}

// Returns the stream's remaining bytes, and the sizes of all of it.
pub fn Encoder.finish(take self) -> Compressed {
  claim result.sizes.kept == old @sent + result.bytes.size
  claim result.sizes.kept <= min(result.sizes.bits_back, result.sizes.likeliest_path)

  last = replace(edit @waiting, [])
  @add_blocks([last[..]])
  Compressed { bytes: @unsent, sizes: @sizes }
}

fn Encoder.add_blocks(edit self, blocks: [[u8]]) {
  var starts = List<u32>()
  for block in blocks {
    @checksum = crc.crc32(@checksum, block)
    starts.push(@checksum)
  }

  header = @header
  choices = parallel.filled_by(blocks.size, i => code_block(header, blocks[i], starts[i]))
  for i, choice in choices {
    @unsent.extend(choice.frame)
    @sizes.kept += choice.frame.size
    @sizes.bits_back += choice.bits_back_size
    @sizes.likeliest_path += choice.likeliest_path_size
    @sizes.starting_bits += starting_bits
    @sizes.symbols += blocks[i].size
    @sizes.blocks += 1
    @sizes.bits_back_blocks += Int(choice.bits_back_size < choice.likeliest_path_size)
  }
}

type Choice { frame: List<u8>, bits_back_size: Size, likeliest_path_size: Size }
  claim @frame.size == min(@bits_back_size, @likeliest_path_size)

// A tie goes to the likeliest path, which is faster to decode.
fn code_block(header: Header, symbols: [u8], start: u32) -> Choice {
  drawn = frame_by(:bits_back, header, symbols, start)
  named = frame_by(:likeliest_path, header, symbols, start)
  Choice {
    bits_back_size: drawn.size,
    likeliest_path_size: named.size,
    frame: if drawn.size < named.size { drawn } else { named },
  }
}

fn frame_by(method: Method, header: Header, symbols: [u8], start: u32) -> List<u8> {
  var stack = Stack.of_word(start)
  match method {
    :bits_back => bits_back.push(edit stack, header.model, symbols)
    :likeliest_path => likeliest.push(edit stack, header.model, symbols)
  }

  payload = stack.to_bytes()
  is_last = symbols.size < header.block_size
  Frame { method, count: symbols.size, is_last, payload }.to_bytes()
}
