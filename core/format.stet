// The bytes of a compressed stream. It begins with a header:
//
//   3 bytes   'B', 'B' and the version, 1
//   4 bytes   the block size, lowest byte first
//   2 bytes   the size of the model, likewise
//   the rest  the model (model_format.stet)
//
// A frame follows for each block. The last block is short, even if that makes it empty.
//
//   LEB128    4 times the payload's size, plus 2 for the last block, plus 1 for bits-back coding
//   LEB128    the number of symbols, in the last block only
//   the rest  the payload, which is a stack
//
// A block's stack starts with 32 bits: the CRC-32 of the header and of all the symbols up to the
// block's end. So the bits that the decoder gives back are also its check.

part proofs/format

must not panic

import leb128
import ./model { Model }

const magic: [u8; 3] = ['B', 'B', 1]
const fixed_header_size = 9
pub const max_header_size = fixed_header_size + 65_535

pub const starting_bits = 32

// A header can't ask its reader for more memory than this for a block.
pub const max_block_size = 1 << 24

pub type BlockSize = Int where 1 <= it <= max_block_size
pub type Method = likeliest_path | bits_back

pub data Header { model: Model, block_size: BlockSize }
pub data Frame { method: Method, count: Size, is_last: Bool, payload: [u8] }

// What was found at the start of some bytes. A whole one comes with its size.
pub type Reading<T> = whole(T, Size) | incomplete | invalid

pub fn Header.to_bytes(self) -> List<u8> {
  claim read_header(result) == :whole(self, result.size)

  model = @model.to_bytes()
  var out = copy magic[..]
  out.put_le32(u32(@block_size))
  out.put_le16(u16(model.size))
  out.extend(model)
  out
}

pub fn read_header(bytes: [u8]) -> Reading<Header> {
  claim if result is :whole(_, size) { 1 <= size <= min(bytes.size, max_header_size) }
  claim if result is :incomplete { bytes.size < max_header_size }

  if not magic.starts_with(bytes.first_items(magic.size)) { return :invalid }
  if bytes.size < fixed_header_size { return :incomplete }
  block_size = BlockSize.of(bytes.load_le32(3)) else return :invalid
  end = fixed_header_size + Int(bytes.load_le16(7))
  if end > bytes.size { return :incomplete }
  model = Model.from_bytes(bytes[fixed_header_size..end]) else return :invalid
  :whole(Header { model, block_size }, end)
}

// Whether a stream with this block size can have the frame.
pub spec fn Frame.fits(self, block_size: BlockSize) -> Bool {
  @count <= block_size
    and @is_last == (@count < block_size)
    and @payload.size <= max_payload_size(@count)
}

pub fn Frame.to_bytes(self) -> List<u8> {
  claim every block_size: BlockSize {
    if @fits(block_size) { read_frame(result, block_size) == :whole(self, result.size) }
  }

  tag = u64(4 * @payload.size + 2 * Int(@is_last) + Int(@method == :bits_back))
  var out = List<u8>()
  leb128.put(edit out, tag)
  if @is_last { leb128.put(edit out, u64(@count)) }
  out.extend(@payload)
  out
}

pub fn read_frame(bytes: [u8], block_size: BlockSize) -> Reading<Frame> {
  // A frame can't make its reader hold more than a block's worth, or wait for more.
  claim if result is :whole(frame, size) {
    frame.fits(block_size) and 1 <= size <= min(bytes.size, max_frame_size(frame.count))
  }

  claim if result is :incomplete { bytes.size < max_frame_size(block_size) }

  var at = 0
  tag = leb128.read(bytes, edit at) else return unreadable_number(bytes)
  is_last = (tag & 2) != 0
  var count: Size = block_size
  if is_last {
    stated = leb128.read(bytes, edit at) else return unreadable_number(bytes[at..])
    if stated >= block_size { return :invalid }
    count = Int(stated)
  }

  if tag / 4 > max_payload_size(count) { return :invalid }
  end = at + Int(tag / 4)
  if end > bytes.size { return :incomplete }
  method: Method = if (tag & 1) != 0 { :bits_back } else { :likeliest_path }
  :whole(Frame { method, count, is_last, payload: bytes[at..end] }, end)
}

fn unreadable_number(bytes: [u8]) -> Reading<Frame> {
  if bytes.size < leb128.max_size { :incomplete } else { :invalid }
}

// Either method takes at most 16 bits for each state and each symbol.
fn max_payload_size(count: Size) -> Int { starting_bits / 8 + 2 + 4 * count }

pub spec fn max_frame_size(count: Size) -> Int { 2 * leb128.max_size + max_payload_size(count) }

const longest_frame = 2 * leb128.max_size + max_payload_size(max_block_size)

// What the readers find at the start of any number of bytes, even more than a list can hold.

pub spec fn header_at(bytes: [u8]) -> Reading<Header> {
  opaque

  claim if result is :whole(_, size) { 1 <= size <= min(bytes.size, max_header_size) }

  read_header(bytes[..min(bytes.size, max_header_size)])
}

pub spec fn frame_at(bytes: [u8], block_size: BlockSize) -> Reading<Frame> {
  opaque

  claim if result is :whole(frame, size) {
    frame.fits(block_size) and 1 <= size <= min(bytes.size, max_frame_size(frame.count))
  }

  read_frame(bytes[..min(bytes.size, longest_frame)], block_size)
}
