// Why it doesn't matter how many bytes have arrived, once a reader has enough to decide.

part of format

pub proof fn read_header_is_header_at(bytes: [u8]) { claim read_header(bytes) == header_at(bytes) }

pub proof fn more_bytes_keep_a_header(bytes: [u8], more: [u8]) {
  claim header_at(bytes) is :incomplete or header_at(bytes + more) == header_at(bytes)
}

pub proof fn read_frame_is_frame_at(bytes: [u8], block_size: BlockSize, adapts: Bool) {
  claim read_frame(bytes, block_size, adapts) == frame_at(bytes, block_size, adapts)

  a_longer_input_has_the_same_frame(
    bytes[..min(bytes.size, longest_frame)],
    bytes,
    block_size,
    adapts,
  )
}

pub proof fn more_bytes_keep_a_frame(bytes: [u8], more: [u8], block_size: BlockSize, adapts: Bool) {
  claim frame_at(bytes, block_size, adapts) is :incomplete
    or frame_at(bytes + more, block_size, adapts) == frame_at(bytes, block_size, adapts)

  all = bytes + more
  a_longer_input_has_the_same_frame(
    bytes[..min(bytes.size, longest_frame)],
    all[..min(all.size, longest_frame)],
    block_size,
    adapts,
  )
}

pub proof fn a_frame_needs_only_its_own_bytes(bytes: [u8], block_size: BlockSize, adapts: Bool) {
  claim if frame_at(bytes, block_size, adapts) is :whole(_, size) {
    frame_at(bytes[..size], block_size, adapts) == frame_at(bytes, block_size, adapts)
  }

  if frame_at(bytes, block_size, adapts) is :whole(_, size) {
    long = bytes[..min(bytes.size, longest_frame)]
    at = mark_size(long, adapts)
    if at <= size {
      a_coded_frame_needs_only_its_own_bytes(long[..size][at..], long[at..], block_size)
    }
  }
}

// Where `read_coded` starts, in a frame that's coded.
spec fn mark_size(bytes: [u8], adapts: Bool) -> Int {
  claim result >= 0

  if not adapts or bytes.size == 0 or bytes[0] >= mark_count { return 0 }
  if bytes[0] == new_model_mark and bytes.size >= 4 {
    4 + Int(bytes[2]) + 256 * Int(bytes[3])
  } else {
    1
  }
}

proof fn a_coded_frame_needs_only_its_own_bytes(short: [u8], long: [u8], block_size: BlockSize) {
  require short.is_prefix_of(long), long.size <= longest_frame
  claim if read_coded(long, block_size) is :whole(_, size) and size <= short.size {
    read_coded(short, block_size) == read_coded(long, block_size)
  }

  at = leb128.end(long, 0)
  if at <= short.size { a_number_needs_only_its_own_bytes(short[at..], long[at..]) }
}

proof fn a_number_needs_only_its_own_bytes(short: [u8], long: [u8]) {
  require short.is_prefix_of(long)
  claim if 0 < leb128.end(long, 0) <= short.size {
    leb128.end(short, 0) == leb128.end(long, 0) and leb128.first(short) == leb128.first(long)
  }

  a_longer_input_has_the_same_number(short, long)
}

proof fn a_longer_input_has_the_same_frame(
  short: [u8],
  long: [u8],
  block_size: BlockSize,
  adapts: Bool,
) {
  require short.is_prefix_of(long)
  claim read_frame(short, block_size, adapts) is :incomplete
    or read_frame(long, block_size, adapts) == read_frame(short, block_size, adapts)

  at = mark_size(short, adapts)
  if at <= short.size {
    a_longer_input_has_the_same_coded_frame(short[at..], long[at..], block_size)
  }
}

proof fn a_longer_input_has_the_same_coded_frame(short: [u8], long: [u8], block_size: BlockSize) {
  require short.is_prefix_of(long)
  claim read_coded(short, block_size) is :incomplete
    or read_coded(long, block_size) == read_coded(short, block_size)

  at = leb128.end(short, 0)
  a_longer_input_has_the_same_number(short[at..], long[at..])
}

proof fn a_longer_input_has_the_same_number(short: [u8], long: [u8]) {
  require short.is_prefix_of(long)
  claim if leb128.end(short, 0) > 0 or short.size >= leb128.max_size {
    leb128.end(long, 0) == leb128.end(short, 0) and leb128.first(long) == leb128.first(short)
  }

  same_end(short, long, 0)
  same_value(short, long, leb128.end(short, 0))
}

proof fn same_end(short: [u8], long: [u8], at: Int) {
  require short.is_prefix_of(long), at >= 0
  decreases 10 - at
  claim leb128.end(long, at) == 0 or leb128.end(long, at) > at
  claim if leb128.end(short, at) > 0
      or short.size >= leb128.max_size
      or 0 < leb128.end(long, at) <= short.size {
    leb128.end(long, at) == leb128.end(short, at)
  }

  if at < 10 { same_end(short, long, at + 1) }
}

proof fn same_value(short: [u8], long: [u8], size: Int) {
  require short.is_prefix_of(long), 0 <= size <= short.size
  claim leb128.value(long, size) == leb128.value(short, size)

  if size > 0 { same_value(short, long, size - 1) }
}
