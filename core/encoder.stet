// Writes a stream a block at a time. Each block is coded by both methods, and the smaller is kept.

part proofs/encoder

import crc { crc32_of }
import parallel
import ./bits_back
import ./format { BlockSize, Frame, Header, Method, header_at, starting_bits }
import ./likeliest
import ./model { Model }
import ./stack { Bits, Popped, Stack }
import ./stream { symbols_in, symbols_of }

pub const default_block_size = 65_536

// How many blocks are coded side by side, so that a long write needs no more memory than its
// result.
const batch_size = 256

// The first three are the bytes of a whole stream, with its header, model and starting bits.
pub data Sizes {
  kept: Int,            // What was written.
  bits_back: Int,       // If every block had used bits-back coding.
  likeliest_path: Int,  // If every block had sent its likeliest path.
  model_bytes: Int,
  starting_bits: Int = 0,
  symbols: Int = 0,
  blocks: Int = 0,
  bits_back_blocks: Int = 0,  // The blocks for which bits-back coding was smaller.
}

pub data Compressed { bytes: List<u8>, sizes: Sizes }

pub unique type Encoder {
  header: Header,
  waiting: List<u8>,  // The symbols of a block that isn't full yet.
  unsent: List<u8>,
  checksum: u32,
  sizes: Sizes,
  pub readonly sent: Int,  // How many bytes `write` has returned.
}
  claim @waiting.size < @header.block_size
  claim @sizes.kept == @sent + @unsent.size
  claim @sizes.kept <= min(@sizes.bits_back, @sizes.likeliest_path)

// All the symbols that an encoder has been given, and all the bytes that it has returned.
internal spec data Past { symbols: List<u8>, bytes: List<u8> }

// Those bytes and the unsent ones begin a stream, which has all but the waiting symbols.
internal spec fn Encoder.follows(self, past: Past) -> Bool {
  opaque

  bytes = past.bytes + @unsent
  :whole(header, size) = header_at(bytes) else return false
  first = crc32_of(0, bytes[..size])
  coded = symbols_in(header, first, bytes[size..], has_end: false) else return false
  header == @header and past.symbols == coded + @waiting and @checksum == crc32_of(first, coded)
}

// The same, for proofs outside this folder.
pub spec fn Encoder.has_written(self, symbols: [u8], bytes: [u8]) -> Bool {
  @follows(Past { symbols, bytes })
}

pub fn Encoder.new(take model: Model, block_size: BlockSize = default_block_size) -> Encoder {
  claim result.sent == 0
  claim result.follows(Past { symbols: [], bytes: [] })

  model_bytes = model.to_bytes().size
  header = Header { model, block_size }
  unsent = header.to_bytes()
  size = unsent.size
  proof format.read_header_is_header_at(unsent)
  sizes = Sizes { kept: size, bits_back: size, likeliest_path: size, model_bytes }
  Encoder { header, waiting: [], checksum: crc.crc32(0, unsent), unsent, sizes, sent: 0 }
}

// Takes the next symbols, and returns the bytes that are ready. They don't depend on how the
// symbols are divided among calls, but the blocks of one call are coded on several cores.
pub fn Encoder.write(edit self, symbols: [u8]) -> List<u8> {
  claim @sent == old @sent + result.size and @unsent.is_empty()
  claim every past: Past {
    if (old self).follows(past) {
      @follows(Past { symbols: past.symbols + symbols, bytes: past.bytes + result })
    }
  }

  block_size = @header.block_size
  room = block_size - @waiting.size
  spec var coded = List<u8>()
  if symbols.size < room {
    @waiting.extend(symbols)
  } else {
    first = replace(edit @waiting, []) + symbols[..room]
    var batch: List<[u8]> = [first[..]], rest = symbols[room..]
    while rest.size >= block_size {
      // Each symbol has been coded, or is in the batch, or is still to come.
      invariant adds((old self).output(), coded, @output(), has_end: false)
        and coded + all_of(batch) + rest == old @waiting + symbols

      batch.push(rest[..block_size])
      rest = rest[block_size..]
      if batch.size == batch_size {
        spec before = @output()
        spec added = all_of(batch)
        @add_blocks(replace(edit batch, []))
        proof additions_join((old self).output(), coded, before, added, @output())
        spec coded += added
      }
    }

    @add_blocks(batch)
    spec coded += all_of(batch)
    @waiting.extend(rest)
  }

  spec output = @output()
  @sent += @unsent.size
  bytes = replace(edit @unsent, [])
  proof a_write_follows(old self, symbols, coded, output, self)
  bytes
}

// Returns the stream's remaining bytes, and the sizes of all of it.
pub fn Encoder.finish(take self) -> Compressed {
  claim result.sizes.kept == old @sent + result.bytes.size
  claim result.sizes.kept <= min(result.sizes.bits_back, result.sizes.likeliest_path)
  claim every past: Past {
    if (old self).follows(past) { symbols_of(past.bytes + result.bytes) == some(past.symbols) }
  }

  last = replace(edit @waiting, [])
  @add_blocks([last[..]])
  proof the_stream_is_whole(old self, @output())
  Compressed { bytes: @unsent, sizes: @sizes }
}

fn Encoder.add_blocks(edit self, blocks: [[u8]]) {
  spec has_end = blocks.size > 0 and blocks[blocks.size - 1].size < old @header.block_size
  proved require every i, block in blocks {
    block.size <= @header.block_size and (block.size == @header.block_size or i == blocks.size - 1)
  }

  claim adds((old self).output(), all_of(blocks), @output(), has_end)
  claim @header == old @header and @waiting == old @waiting and @sent == old @sent

  var starts = List<u32>()
  for i, block in blocks {
    invariant starts.size == i and @checksum == checksum_after(old @checksum, blocks, i)
    invariant every k in 0..i { starts[k] == checksum_after(old @checksum, blocks, k + 1) }

    @checksum = crc.crc32(@checksum, block)
    starts.push(@checksum)
  }

  header = @header
  choices = parallel.filled_by(blocks.size, i => code_block(header, blocks[i], starts[i]))
  proof nothing_is_added((old self).output())
  for i, choice in choices {
    spec so_far = Output {
      header,
      unsent: @unsent,
      checksum: checksum_after(old @checksum, blocks, i),
    }

    invariant adds((old self).output(), all_of(blocks[..i]), so_far, has_end and i == blocks.size)

    proof a_block_is_added(
      (old self).output(),
      all_of(blocks[..i]),
      so_far,
      choice.frame,
      blocks[i],
    )
    @unsent.extend(choice.frame)
    @sizes.kept += choice.frame.size
    @sizes.bits_back += choice.bits_back_size
    @sizes.likeliest_path += choice.likeliest_path_size
    @sizes.starting_bits += starting_bits
    @sizes.symbols += blocks[i].size
    @sizes.blocks += 1
    @sizes.bits_back_blocks += Int(choice.bits_back_size < choice.likeliest_path_size)
  }
}

type Choice { frame: List<u8>, bits_back_size: Size, likeliest_path_size: Size }
  claim @frame.size == min(@bits_back_size, @likeliest_path_size)

// A tie goes to the likeliest path, which is faster to decode.
fn code_block(header: Header, symbols: [u8], start: u32) -> Choice {
  proved require symbols.size <= header.block_size
  claim is_frame_of(result.frame, header, symbols, start)
  claim never panics except [likeliest.cost_of]
  claim terminates

  drawn = frame_by(:bits_back, header, symbols, start)
  named = frame_by(:likeliest_path, header, symbols, start)
  Choice {
    bits_back_size: drawn.size,
    likeliest_path_size: named.size,
    frame: if drawn.size < named.size { drawn } else { named },
  }
}

fn frame_by(method: Method, header: Header, symbols: [u8], start: u32) -> List<u8> {
  proved require symbols.size <= header.block_size

  // So the size that's reported for the method that loses is that of a real frame too.
  claim is_frame_of(result, header, symbols, start)

  var stack = Stack.of_word(start)
  match method {
    :bits_back => bits_back.push(edit stack, header.model, symbols)
    :likeliest_path => likeliest.push(edit stack, header.model, symbols)
  }

  payload = stack.to_bytes()
  is_last = symbols.size < header.block_size
  bytes = Frame { method, count: symbols.size, is_last, payload }.to_bytes()
  proof format.read_frame_is_frame_at(bytes, header.block_size)
  bytes
}
