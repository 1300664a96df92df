// The bytes of a compressed stream. It begins with a header:
//
//   3 bytes   'B', 'B' and the version, which is 4 if the stream adapts, and otherwise 3
//   4 bytes   the block size, lowest byte first
//   2 bytes   the size of the model, likewise
//   the rest  the model (model_format.stet)
//
// A frame follows for each block. The last block is short, even if that makes it empty. So is a
// block that a flush ended, which is never empty.
//
//   LEB128    4 times the payload's size, plus 2 for a short block, plus 1 for bits-back coding
//   LEB128    the number of symbols, in a short block only
//   the rest  the payload, which is a stack
//
// A block's stack starts with 32 bits: the CRC-32 of the header and of all the symbols up to the
// block's end. So the bits that the decoder gives back are also its check. The version counts as 3
// there, so that a block has the same payload as it would have had without adapting.
//
// A flushed block's stack starts with a 1 above those 32 bits, and only that tells it from the last
// block. It costs about two bits. A mark in the frame would cost a byte, as no tag is free.
//
// In a stream that adapts, a first byte under 16 is a mark, which says how its frame goes on:
//
//   0 to 7    as above, with the model in that slot. Slot 0 has the starting model, and its mark is
//             left out unless the frame would then seem to begin with one
//   8         stored: 4 bytes for the starting bits, and then the symbols
//   9         stored, and the last block: 4 bytes for the number of symbols, and then the same
//   10        a new model: a byte for its slot, which is 1 to 7, 2 bytes for its size, and the model.
//             Then as above, with that model
//   11        stored, and flushed: LEB128 for the number of symbols, and then as for 8
//
// Versions 1 and 2 are no longer written. They're the same as 3 and 4, but their paths have unkeyed
// draws (bits_back.stet), and the version counts as 1 in their checks.

part proofs/format

must not panic

import crc { crc32_of }
import leb128
import ./bits_back { Draw }
import ./model { Model }
import ./stack { Stack }

const magic: [u8; 2] = ['B', 'B']

// Where each field of a header begins, up to the model.
const version_at = magic.size
const block_size_at = version_at + 1
const model_size_at = block_size_at + 4
const fixed_header_size = model_size_at + 2

pub const max_header_size = fixed_header_size + 65_535

pub const starting_bits = 32

pub const max_models = 8

const stored_mark = 8
const last_stored_mark = 9
const new_model_mark = 10
const flushed_stored_mark = 11

// A frame that begins with a lower byte has under 4 bytes of payload, which is rare.
const mark_count = 16

// A header can't ask its reader for more memory than this for a block.
pub const max_block_size = 1 << 24

pub type BlockSize = Int where 1 <= it <= max_block_size
pub type Method = likeliest_path | bits_back

pub type Slot = Int where 0 <= it < max_models
pub type LaterSlot = Int where 1 <= it < max_models

// Where a block's model comes from.
pub type Source = known(Slot) | new(LaterSlot, Model) | stored

pub data Header { model: Model, block_size: BlockSize, adapts: Bool = false, draw: Draw = :keyed }

table version_of(draw: Draw, adapts: Bool) -> u8 {
  :unkeyed | false => 1
  :unkeyed | true  => 2
  :keyed   | false => 3
  :keyed   | true  => 4
}

// Undoes `version_of`.
table meaning_of(version: u8) -> (Draw, Bool)? {
  1    => (:unkeyed, false)
  2    => (:unkeyed, true)
  3    => (:keyed, false)
  4    => (:keyed, true)
  else => none
}

// What ended a block. One that isn't full is *short*.
pub type Ending = full | flushed | last

// Whether a block of `count` symbols can end in this way. A block that fills up is ended at once,
// so a flush or the stream's end always finds it short. A flush with nothing waiting ends no block.
pub spec fn Ending.allows(self, count: Int, block_size: BlockSize) -> Bool {
  match self {
    :full => count == block_size
    :flushed => 0 < count < block_size
    :last => 0 <= count < block_size
  }
}

// What a block's stack holds before its symbols are pushed.
pub data Start { checksum: u32, ending: Ending }

pub fn Start.stack(self) -> Stack {
  Stack.of_head(u64(@checksum) + (u64(@ending is :flushed) << 32))
}

// A stored block has no method, and its payload is its starting bits and then its symbols.
pub data Frame {
  source: Source = :known(0),
  method: Method = :likeliest_path,
  count: Size,
  ending: Ending?,  // It's none for a short block that's coded, since only its stack can tell.
  payload: [u8],
}

pub fn Frame.is_short(self) -> Bool { @ending != :full }

// What was found at the start of some bytes. A whole one comes with its size.
pub type Reading<T> = whole(T, Size) | incomplete | invalid

pub fn Header.to_bytes(self) -> List<u8> {
  claim read_header(result) == :whole(self, result.size)

  model = @model.to_bytes()
  var out = copy magic[..]
  out.push(version_of(@draw, @adapts))
  out.put_le32(u32(@block_size))
  out.put_le16(u16(model.size))
  out.extend(model)
  out
}

pub fn read_header(bytes: [u8]) -> Reading<Header> {
  claim if result is :whole(_, size) { 1 <= size <= min(bytes.size, max_header_size) }
  claim if result is :incomplete { bytes.size < max_header_size }

  if not magic.starts_with(bytes.first_items(magic.size)) { return :invalid }
  version = bytes.get(version_at) else return :incomplete
  (draw, adapts) = meaning_of(version) else return :invalid
  if bytes.size < fixed_header_size { return :incomplete }
  block_size = BlockSize.of(bytes.load_le32(block_size_at)) else return :invalid
  end = fixed_header_size + Int(bytes.load_le16(model_size_at))
  if end > bytes.size { return :incomplete }
  model = Model.from_bytes(bytes[fixed_header_size..end]) else return :invalid
  :whole(Header { model, block_size, adapts, draw }, end)
}

// Returns the checksum that a stream's blocks go on from, given the bytes of its header.
pub fn header_checksum(bytes: [u8]) -> u32 {
  claim result == checksum_of_header(bytes)

  crc.crc32(0, as_unadapted(bytes))
}

pub spec fn checksum_of_header(bytes: [u8]) -> u32 { crc32_of(0, as_unadapted(bytes)) }

// Returns the bytes that a header would have if its stream didn't adapt.
fn as_unadapted(header: [u8]) -> List<u8> {
  var bytes = copy header
  if header.get(version_at) is some(version) and meaning_of(version) is some((draw, _)) {
    bytes[version_at] = version_of(draw, adapts: false)
  }

  bytes
}

// Whether a stream with this block size can have the frame.
pub spec fn Frame.fits(self, block_size: BlockSize, adapts: Bool) -> Bool {
  @count <= block_size
    and @is_short() == (@count < block_size)
    and @payload.size <= max_payload_size(@count) + Int(@is_short())
    and (@ending is none) == (@is_short() and @source is not :stored)
    and (adapts or @source is :known(0))
    and (@source is not :stored or (@method == :likeliest_path and @payload.size == 4 + @count))
}

pub fn Frame.to_bytes(self, adapts: Bool = false) -> List<u8> {
  require @count <= max_block_size
  claim every block_size: BlockSize {
    if @fits(block_size, adapts) {
      read_frame(result, block_size, adapts) == :whole(self, result.size)
    }
  }

  claim if @source is :known(0) { 0 <= result.size - @coded_size() <= Int(adapts) }
  claim if @source is :stored { result.size <= @payload.size + 5 }

  match @source {
    :known(slot) => {
      coded = @coded_bytes()
      if slot > 0 or (adapts and coded[0] < mark_count) {
        concat([[u8(slot)], coded])
      } else {
        coded
      }
    }
    :new(slot, model) => {
      saved = model.to_bytes()
      var out: List<u8> = [new_model_mark, u8(slot)]
      out.put_le16(u16(saved.size))
      out + saved + @coded_bytes()
    }
    :stored if @ending == :flushed => {
      var out: List<u8> = [flushed_stored_mark]
      leb128.put(edit out, u64(@count))
      out + @payload
    }
    :stored if @ending == :last => {
      var out: List<u8> = [last_stored_mark]
      out.put_le32(u32(@count))
      out + @payload
    }
    :stored => concat([[stored_mark], @payload])
  }
}

// Returns what follows a coded frame's mark.
fn Frame.coded_bytes(self) -> List<u8> {
  claim result.size >= 1 and result.size == @coded_size()
  claim every block_size: BlockSize {
    if @fits(block_size, adapts: true) and @source is not :stored {
      read_coded(result, block_size) == :whole(Frame { ..self, source: :known(0) }, result.size)
    }
  }

  tag = u64(4 * @payload.size + 2 * Int(@is_short()) + Int(@method == :bits_back))
  var out = List<u8>()
  leb128.put(edit out, tag)
  if @is_short() { leb128.put(edit out, u64(@count)) }
  out.extend(@payload)
  out
}

pub spec fn Frame.coded_size(self) -> Int {
  tag = 4 * @payload.size + 2 * Int(@is_short()) + Int(@method == :bits_back)
  leb128.encoding(tag).size
    + (if @is_short() { leb128.encoding(@count).size } else { 0 })
    + @payload.size
}

// Returns how many more bytes a frame takes to bring a model than to name it.
pub fn new_model_size(model: Model) -> Size { 3 + model.to_bytes().size }

pub fn read_frame(bytes: [u8], block_size: BlockSize, adapts: Bool = false) -> Reading<Frame> {
  // A frame can't make its reader hold more than a block's worth and a model, or wait for more.
  claim if result is :whole(frame, size) {
    frame.fits(block_size, adapts) and 1 <= size <= min(bytes.size, frame.max_size(adapts))
  }

  claim if result is :incomplete { bytes.size < max_frame_size(block_size, adapts) }

  mark = bytes.first() else return :incomplete
  if not adapts or mark >= mark_count { return read_coded(bytes, block_size) }
  match mark {
    0..=7 => marked(read_coded(bytes[1..], block_size), :known(mark), 1)
    format.stored_mark => read_stored(bytes, 1, block_size, :full)
    format.last_stored_mark => {
      count = bytes.le32(1) else return :incomplete
      if count >= block_size { :invalid } else { read_stored(bytes, 5, count, :last) }
    }
    format.new_model_mark => read_new_model(bytes, block_size)
    format.flushed_stored_mark => read_flushed_stored(bytes, block_size)
    else => :invalid
  }
}

fn read_new_model(bytes: [u8], block_size: BlockSize) -> Reading<Frame> {
  if bytes.size < 4 { return :incomplete }
  slot = LaterSlot.of(bytes[1]) else return :invalid
  end = 4 + Int(bytes.load_le16(2))
  if end > bytes.size { return :incomplete }

  // The model is read last, or that work would be repeated for each piece of the frame that
  // arrives.
  reading = read_coded(bytes[end..], block_size)
  if reading is not :whole(_, _) { return reading }
  model = Model.from_bytes(bytes[4..end]) else return :invalid
  marked(reading, :new(slot, model), end)
}

// Adds what was read from the `size` bytes before a frame.
fn marked(take reading: Reading<Frame>, take source: Source, size: Size) -> Reading<Frame> {
  proved require size <= max_mark_size and if reading is :whole(_, rest) { rest <= longest_frame }

  match take reading {
    :whole(frame, rest) => :whole(Frame { ..frame, source }, size + rest)
    :incomplete => :incomplete
    :invalid => :invalid
  }
}

fn read_stored(bytes: [u8], at: Size, count: Size, ending: Ending) -> Reading<Frame> {
  end = at + starting_bits / 8 + count
  if end > bytes.size { return :incomplete }
  :whole(Frame { source: :stored, count, ending, payload: bytes[at..end] }, end)
}

fn read_flushed_stored(bytes: [u8], block_size: BlockSize) -> Reading<Frame> {
  proved require bytes.size >= 1

  var at = 1
  count = leb128.read(bytes, edit at) else return unreadable_number(bytes[1..])
  if count >= block_size { return :invalid }
  read_stored(bytes, at, Int(count), :flushed)
}

// Reads a frame that has no mark.
fn read_coded(bytes: [u8], block_size: BlockSize) -> Reading<Frame> {
  claim if result is :whole(frame, size) {
    frame.fits(block_size, adapts: false)
      and 1 <= size <= min(bytes.size, frame.max_size(adapts: false))
  }

  claim if result is :incomplete { bytes.size < max_frame_size(block_size, adapts: false) }

  var at = 0
  tag = leb128.read(bytes, edit at) else return unreadable_number(bytes)
  is_short = (tag & 2) != 0
  var count: Size = block_size
  if is_short {
    stated = leb128.read(bytes, edit at) else return unreadable_number(bytes[at..])
    if stated >= block_size { return :invalid }
    count = Int(stated)
  }

  if tag / 4 > max_payload_size(count) + Int(is_short) { return :invalid }
  end = at + Int(tag / 4)
  if end > bytes.size { return :incomplete }
  method: Method = if (tag & 1) != 0 { :bits_back } else { :likeliest_path }
  ending: Ending? = if is_short { none } else { :full }
  :whole(Frame { method, count, ending, payload: bytes[at..end] }, end)
}

fn unreadable_number(bytes: [u8]) -> Reading<Frame> {
  if bytes.size < leb128.max_size { :incomplete } else { :invalid }
}

// Either method takes at most 16 bits for each state and each symbol. A short block may take one
// more byte, for the bit that says it was flushed.
fn max_payload_size(count: Size) -> Int { starting_bits / 8 + 2 + 4 * count }

// With its new model.
const max_mark_size = 4 + 65_535

pub spec fn max_frame_size(count: Size, adapts: Bool) -> Int {
  (if adapts { max_mark_size } else { 0 }) + 2 * leb128.max_size + max_payload_size(count)
}

pub spec fn Frame.max_size(self, adapts: Bool) -> Int {
  max_frame_size(@count, adapts) + Int(@is_short())
}

const longest_frame = max_mark_size + 2 * leb128.max_size + max_payload_size(max_block_size)

// What the readers find at the start of any number of bytes, even more than a list can hold.

pub spec fn header_at(bytes: [u8]) -> Reading<Header> {
  opaque

  claim if result is :whole(_, size) { 1 <= size <= min(bytes.size, max_header_size) }

  read_header(bytes[..min(bytes.size, max_header_size)])
}

pub spec fn frame_at(bytes: [u8], block_size: BlockSize, adapts: Bool) -> Reading<Frame> {
  opaque

  claim if result is :whole(frame, size) {
    frame.fits(block_size, adapts) and 1 <= size <= min(bytes.size, frame.max_size(adapts))
  }

  read_frame(bytes[..min(bytes.size, longest_frame)], block_size, adapts)
}
