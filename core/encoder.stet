// Writes a stream a block at a time. Each block is coded by both methods, and the smaller is kept.
// If the stream adapts, a block may also use another model, or be stored.

part proofs/encoder

import crc { crc32_of }
import parallel
import ./bits_back
import ./chances { Chances }
import ./context { Context }
import ./estimates { Estimate }
import ./fitting
import ./format {
  BlockSize, Ending, Frame, Header, Method, Source, Start, header_at, starting_bits,
}
import ./likeliest
import ./model { Model }
import ./stack { Popped, Stack }
import ./stream { symbols_in, symbols_of }
import ./watcher { Watcher }

pub const default_block_size = 65_536

// How many blocks are coded side by side, so that a long write needs no more memory than its
// result.
const batch_size = 256

// The most that an adapting stream may add to a block's symbols.
const max_overhead = 12

// The first three are the bytes of a whole stream, with its header, models and starting bits.
pub data Sizes {
  kept: Int,            // What was written.
  bits_back: Int,       // If every coded block had used bits-back coding.
  likeliest_path: Int,  // If every coded block had sent its likeliest path.
  model_bytes: Int,     // The starting model, and every new one.
  starting_bits: Int = 0,
  symbols: Int = 0,
  blocks: Int = 0,
  bits_back_blocks: Int = 0,  // The blocks for which bits-back coding was smaller.
  new_models: Int = 0,
  stored_blocks: Int = 0,
  without_adapting: Int = 0,  // What would have been written with only the starting model.
}

pub data Compressed { bytes: List<u8>, sizes: Sizes }

pub unique type Encoder {
  context: Context,
  header_size: Size,
  watcher: Watcher,
  waiting: List<u8>,  // The symbols of a block that isn't full yet.
  unsent: List<u8>,
  checksum: u32,
  sizes: Sizes,
  pub readonly sent: Int,  // How many bytes `write` and `flush` have returned.
}
  claim @waiting.size < @context.block_size
  claim @sizes.kept == @sent + @unsent.size
  claim @sizes.kept <= min(@sizes.bits_back, @sizes.likeliest_path)

  // The stream may end after any block, so its limits have to hold after each.
  claim @sizes.kept <= @sizes.without_adapting + @sizes.blocks
  claim if @context.adapts {
    @sizes.kept <= @header_size + @sizes.symbols + 12 * @sizes.blocks
  } else {
    @sizes.is_unadapted()
  }

pub spec fn Sizes.is_unadapted(self) -> Bool {
  @new_models == 0 and @stored_blocks == 0 and @without_adapting == @kept
}

// Whether an adapting stream of `count` symbols, in this many blocks, keeps to its two limits. The
// numbers are the README's.
pub spec fn is_within_limits(bytes: [u8], count: Int, blocks: Int, without_adapting: Int) -> Bool {
  :whole(_, header_size) = header_at(bytes) else return false
  bytes.size <= without_adapting + blocks and bytes.size <= header_size + count + 12 * blocks
}

// All the symbols that an encoder has been given, and all the bytes that it has returned.
internal spec data Past { symbols: List<u8>, bytes: List<u8> }

// Those bytes and the unsent ones begin a stream, which has all but the waiting symbols.
internal spec fn Encoder.follows(self, past: Past) -> Bool {
  opaque

  bytes = past.bytes + @unsent
  :whole(header, size) = header_at(bytes) else return false
  first = format.checksum_of_header(bytes[..size])
  context = Context.of(header)
  coded = symbols_in(context, first, bytes[size..], has_end: false) else return false
  stream.context_after(context, bytes[size..]) == @context
    and past.symbols == coded + @waiting
    and @checksum == crc32_of(first, coded)
    and @sent == past.bytes.size
    and @header_size == size
    and @sizes.symbols == coded.size
}

// The same, for proofs outside this folder.
pub spec fn Encoder.has_written(self, symbols: [u8], bytes: [u8]) -> Bool {
  @follows(Past { symbols, bytes })
}

pub spec fn Encoder.block_size(self) -> BlockSize { @context.block_size }

pub spec fn Encoder.adapts(self) -> Bool { @context.adapts }

pub spec fn Encoder.blocks(self) -> Int { @sizes.blocks }

pub spec fn Encoder.symbols_waiting(self) -> Int { @waiting.size }

// With `adapt`, the model is only the one to start with. It may then be none, and all symbols start
// out equally likely.
pub fn Encoder.new(
  take model: Model?,
  block_size: BlockSize = default_block_size,
  adapt: Bool = false,
) -> Encoder {
  require adapt or model is not none
  claim result.sent == 0 and result.block_size() == block_size and result.adapts() == adapt
  claim result.blocks() == 0 and result.symbols_waiting() == 0
  claim result.follows(Past { symbols: [], bytes: [] })

  header = Header { model: model else fitting.flat_model(), block_size, adapts: adapt }
  model_bytes = header.model.to_bytes().size
  unsent = header.to_bytes()
  size = unsent.size
  proof format.read_header_is_header_at(unsent)
  sizes = Sizes {
    kept: size,
    bits_back: size,
    likeliest_path: size,
    model_bytes,
    without_adapting: size,
  }

  Encoder {
    context: Context.of(header),
    header_size: size,
    watcher: Watcher.new(),
    waiting: [],
    checksum: format.header_checksum(unsent),
    unsent,
    sizes,
    sent: 0,
  }
}

// Takes the next symbols, and returns the bytes that are ready. They don't depend on how the
// symbols are divided among calls, but the blocks of one call are coded on several cores.
pub fn Encoder.write(edit self, symbols: [u8]) -> List<u8> {
  claim @sent == old @sent + result.size and @unsent.is_empty()
  claim @block_size() == (old self).block_size() and @adapts() == (old self).adapts()

  // Every block that it ends is full.
  claim (@blocks() - (old self).blocks()) * @block_size() + @symbols_waiting()
    == (old self).symbols_waiting() + symbols.size
  claim every past: Past {
    if (old self).follows(past) {
      @follows(Past { symbols: past.symbols + symbols, bytes: past.bytes + result })
    }
  }

  block_size = @context.block_size
  room = block_size - @waiting.size
  spec var coded = List<u8>()
  if symbols.size < room {
    @waiting.extend(symbols)
  } else {
    first = replace(edit @waiting, []) + symbols[..room]
    var batch: List<[u8]> = [first[..]], rest = symbols[room..]
    while rest.size >= block_size {
      // Each symbol has been coded, or is in the batch, or is still to come.
      invariant adds((old self).output(), coded, @output(), has_end: false)
        and coded + all_of(batch) + rest == old @waiting + symbols
      invariant (@sizes.blocks - old @sizes.blocks + batch.size) * block_size + rest.size
        == old @waiting.size + symbols.size

      batch.push(rest[..block_size])
      rest = rest[block_size..]
      if batch.size == batch_size {
        spec before = @output()
        spec added = all_of(batch)
        @add_full_blocks(replace(edit batch, []))
        proof additions_join((old self).output(), coded, before, added, @output(), has_end: false)
        spec coded += added
      }
    }

    spec before = @output()
    @add_full_blocks(batch)
    proof additions_join(
      (old self).output(),
      coded,
      before,
      all_of(batch),
      @output(),
      has_end: false,
    )
    spec coded += all_of(batch)
    @waiting.extend(rest)
  }

  proof a_write_follows(old self, symbols, coded, self)
  @send()
}

// Ends the present block early, if any symbols are waiting, and returns the bytes that are ready. A
// reader that has those can return every symbol so far. The stream goes on with a new block.
pub fn Encoder.flush(edit self) -> List<u8> {
  claim @sent == old @sent + result.size and @unsent.is_empty() and @symbols_waiting() == 0
  claim @block_size() == (old self).block_size() and @adapts() == (old self).adapts()
  claim if (old self).symbols_waiting() == 0 {
    result == old @unsent and @sizes == old @sizes
  } else {
    @blocks() == (old self).blocks() + 1
  }

  claim every past: Past {
    if (old self).follows(past) {
      @follows(Past { symbols: past.symbols, bytes: past.bytes + result })
        and symbols_of(past.bytes + result, has_end: false) == some(past.symbols)
    }
  }

  block = replace(edit @waiting, [])
  if not block.is_empty() { _ = @add_run([block[..]], :flushed) }

  proof a_write_follows(old self, [], block, self)
  @send()
}

// Returns the stream's remaining bytes, and the sizes of all of it.
pub fn Encoder.finish(take self) -> Compressed {
  claim result.sizes.kept == old @sent + result.bytes.size
  claim result.sizes.blocks == (old self).blocks() + 1
  claim result.sizes.kept <= min(result.sizes.bits_back, result.sizes.likeliest_path)
  claim every past: Past {
    if (old self).follows(past) {
      symbols_of(past.bytes + result.bytes, has_end: true) == some(past.symbols)
    }
  }

  claim (old self).adapts() or result.sizes.is_unadapted()
  claim every past: Past {
    if (old self).follows(past) and (old self).adapts() {
      is_within_limits(
        past.bytes + result.bytes,
        past.symbols.size,
        result.sizes.blocks,
        result.sizes.without_adapting,
      )
    }
  }

  last = replace(edit @waiting, [])
  _ = @add_run([last[..]], :last)
  proof the_stream_is_whole(old self, @output())
  Compressed { bytes: @unsent, sizes: @sizes }
}

// Hands over the bytes that are ready.
fn Encoder.send(edit self) -> List<u8> {
  claim result == old @unsent and @unsent.is_empty() and @sent == old @sent + result.size
  claim every past: Past {
    if (old self).follows(past) {
      @follows(Past { symbols: past.symbols, bytes: past.bytes + result })
    }
  }

  @sent += @unsent.size
  replace(edit @unsent, [])
}

fn Encoder.add_full_blocks(edit self, blocks: [[u8]]) {
  proved require are_blocks(blocks, :full, @context.block_size)
  claim adds((old self).output(), all_of(blocks), @output(), has_end: false)
  claim @is_like(old self) and @sizes.blocks == old @sizes.blocks + blocks.size

  // A new model makes the rest of a run's work useless, so the runs after it start short.
  var done = 0, run_size = batch_size
  while done < blocks.size {
    // The stream has grown by just the blocks that are done.
    invariant adds((old self).output(), all_of(blocks[..done]), @output(), has_end: false)
    decreases blocks.size - done

    spec before = @output()
    run = blocks[done..].first_items(run_size)
    count = @add_run(run, :full)
    proof additions_join(
      (old self).output(),
      all_of(blocks[..done]),
      before,
      all_of(run[..count]),
      @output(),
      has_end: false,
    )
    done += count
    run_size = 2 * count + 2
  }
}

// Codes blocks side by side, and adds them until one brings a new model. Returns how many it added.
fn Encoder.add_run(edit self, blocks: [[u8]], ending: Ending) -> Size {
  proved require blocks.size >= 1 and are_blocks(blocks, ending, @context.block_size)
  claim 1 <= result <= blocks.size and @is_like(old self)
  claim @sizes.blocks == old @sizes.blocks + result
  claim adds((old self).output(), all_of(blocks[..result]), @output(), ending is :last)

  var starts = List<Start>(), checksum = @checksum
  for i, block in blocks {
    invariant starts.size == i and checksum == checksum_after(@checksum, blocks, i)
    invariant every k in 0..i {
      starts[k] == Start { checksum: checksum_after(@checksum, blocks, k + 1), ending }
    }

    checksum = crc.crc32(checksum, block)
    starts.push(Start { checksum, ending })
  }

  context = @context
  models = if context.adapts { context.models.map(model => Chances.of(model)) } else { [] }
  plans = parallel.filled_by(blocks.size, i => plan_block(context, models, blocks[i], starts[i]))
  prove every k, plan in plans { plan.is_for(context, blocks[k], starts[k]) }
  proof nothing_is_added(@output())
  for i, plan in plans {
    invariant @context == old @context and @is_like(old self)
    invariant @sizes.blocks == old @sizes.blocks + i
    invariant @checksum == checksum_after(old @checksum, blocks, i)
    invariant adds((old self).output(), all_of(blocks[..i]), @output(), i > 0 and ending is :last)

    spec before = @output()
    prove plan.is_for(@context, blocks[i], starts[i])
    better = if @context.adapts { @with_new_model(plan, blocks[i], starts[i]) } else { none }
    @add_frame(better else plan.choice, plan.unadapted_size, blocks[i], starts[i])
    proof additions_join(
      (old self).output(),
      all_of(blocks[..i]),
      before,
      blocks[i],
      @output(),
      ending is :last,
    )
    if better is not none { return i + 1 }
  }

  blocks.size
}

fn Encoder.add_frame(edit self, choice: Choice, unadapted_size: Size, block: [u8], start: Start) {
  proved require choice.is_for(@context, block, start)
    and start.checksum == crc32_of(@checksum, block)
  proved require start.ending.allows(block.size, @context.block_size)
  proved require if @context.adapts {
    @can_afford(choice, block.size, unadapted_size)
  } else {
    choice.source is :known(0) and choice.frame.size == unadapted_size
  }

  claim adds((old self).output(), block, @output(), start.ending is :last)
  claim @sizes.blocks == old @sizes.blocks + 1
  claim @context == (old @context).after(choice.source)
    and @checksum == start.checksum
    and @is_like(old self)

  @context.learn(choice.source)
  @checksum = start.checksum
  @unsent.extend(choice.frame)
  @sizes.kept += choice.frame.size
  @sizes.bits_back += choice.bits_back_size
  @sizes.likeliest_path += choice.likeliest_path_size
  @sizes.without_adapting += unadapted_size
  @sizes.starting_bits += starting_bits
  @sizes.symbols += block.size
  @sizes.blocks += 1
  @sizes.bits_back_blocks += Int(choice.bits_back_size < choice.likeliest_path_size)
  match choice.source {
    :known(_) => {}
    :stored => @sizes.stored_blocks += 1
    :new(_, model) => {
      @sizes.new_models += 1
      @sizes.model_bytes += model.to_bytes().size
    }
  }
}

// Shows a block to the watcher. If that offers a model which helps the block, and the stream can
// afford it, this returns the block's frame with that model.
fn Encoder.with_new_model(edit self, plan: Plan, block: [u8], start: Start) -> Choice? {
  proved require @context.adapts and start.ending.allows(block.size, @context.block_size)
  claim @output() == (old self).output() and @sizes == old @sizes and @is_like(old self)
  claim if result is some(choice) {
    choice.is_for(@context, block, start) and @can_afford(choice, block.size, plan.unadapted_size)
  }

  _ = @watcher.watch(@context, block, plan.estimate, start.ending)
  source = try @watcher.offered()
  :new(_, model) = source else never
  choice = code_block(model, @context, block, start).choice(source, adapts: true)

  // Later blocks can pay for the model, if there are any.
  owed = if start.ending is :last { 0 } else { format.new_model_size(model) }
  saved = plan.choice.frame.size - choice.frame.size
  if saved + owed <= 0 { return none }
  if choice.frame.size > @room_for(block.size, plan.unadapted_size) { return none }
  @watcher.offer_was_sent(saved)
  choice
}

// Returns the longest frame for the next block that keeps an adapting stream within its limits.
fn Encoder.room_for(self, count: Size, unadapted_size: Size) -> Int {
  blocks = @sizes.blocks + 1
  if_unadapted = @sizes.without_adapting + unadapted_size + blocks
  if_stored = @header_size + @sizes.symbols + count + max_overhead * blocks
  min(if_unadapted, if_stored) - @sizes.kept
}

// One way to write a block. A stored block has the same size by both methods.
type Choice { source: Source, frame: List<u8>, bits_back_size: Size, likeliest_path_size: Size }
  claim @frame.size == min(@bits_back_size, @likeliest_path_size)

// The smallest way to write a block with no new model, and its frame's size without adapting.
type Plan { choice: Choice, unadapted_size: Size, estimate: Estimate = Estimate {} }

// `models` has the chances of the context's models, if the stream adapts.
fn plan_block(context: Context, models: [Chances], symbols: [u8], start: Start) -> Plan {
  proved require start.ending.allows(symbols.size, context.block_size)
  proved require models.size <= context.models.size
  claim result.is_for(context, symbols, start)
  claim never panics except [likeliest.cost_of]
  claim terminates

  coded = code_block(context.models[0], context, symbols, start)
  unadapted = coded.choice(:known(0), adapts: false)
  unadapted_size = unadapted.frame.size
  if not context.adapts { return Plan { choice: unadapted, unadapted_size } }

  var best = coded.choice(:known(0), adapts: true)
  estimate = estimates.of_block(models, symbols, coded.bits())
  if estimate.slot > 0 {
    recoded = code_block(context.models[estimate.slot], context, symbols, start)
    best = smaller(best, recoded.choice(:known(estimate.slot), adapts: true))
  }

  Plan { choice: smaller(best, store_block(context, symbols, start)), unadapted_size, estimate }
}

fn smaller(take a: Choice, take b: Choice) -> Choice {
  if b.frame.size < a.frame.size { b } else { a }
}

fn store_block(context: Context, symbols: [u8], start: Start) -> Choice {
  proved require start.ending.allows(symbols.size, context.block_size) and context.adapts
  claim result.is_for(context, symbols, start) and result.source is :stored
  claim result.frame.size <= symbols.size + max_overhead

  payload = concat([start.checksum.le_bytes(), symbols])
  stored = Frame { source: :stored, count: symbols.size, ending: start.ending, payload }
  frame = stored.to_bytes(adapts: true)
  Choice { source: :stored, bits_back_size: frame.size, likeliest_path_size: frame.size, frame }
}

// A block's payload by each method.
type Coded { count: Size, ending: Ending, drawn: List<u8>, named: List<u8> }

fn code_block(model: Model, context: Context, symbols: [u8], start: Start) -> Coded {
  proved require start.ending.allows(symbols.size, context.block_size)
  claim result.is_for(model, context, symbols, start)

  var drawn = start.stack(), named = start.stack()
  bits_back.push(edit drawn, model, symbols, context.draw)
  likeliest.push(edit named, model, symbols)
  Coded {
    count: symbols.size,
    ending: start.ending,
    drawn: drawn.to_bytes(),
    named: named.to_bytes(),
  }
}

// Returns about what the symbols added to the starting bits, before the last byte was filled up.
fn Coded.bits(self) -> F64 {
  F64(max(8 * min(@drawn.size, @named.size) - starting_bits - 4, 0))
}

// A tie goes to the likeliest path, which is faster to decode.
fn Coded.choice(self, source: Source, adapts: Bool) -> Choice {
  proved require @count <= format.max_block_size
  claim result.source == source
  claim if source is :known(0) {
    @unadapted_size() <= result.frame.size <= @unadapted_size() + Int(adapts)
  }

  claim every context: Context, symbols: List<u8>, start: Start {
    if @can_use(context, source, symbols, start) and adapts == context.adapts {
      result.is_for(context, symbols, start)
    }
  }

  drawn = @bytes_by(:bits_back, source, adapts)
  named = @bytes_by(:likeliest_path, source, adapts)
  Choice {
    source,
    bits_back_size: drawn.size,
    likeliest_path_size: named.size,
    frame: if drawn.size < named.size { drawn } else { named },
  }
}

fn Coded.bytes_by(self, method: Method, source: Source, adapts: Bool) -> List<u8> {
  proved require @count <= format.max_block_size
  claim if source is :known(0) {
    0 <= result.size - @frame(method, source).coded_size() <= Int(adapts)
  }

  // So the size that's reported for the method that loses is that of a real frame too.
  claim every context: Context, symbols: List<u8>, start: Start {
    if @can_use(context, source, symbols, start) and adapts == context.adapts {
      is_frame_of(result, context, source, symbols, start)
    }
  }

  bytes = @frame(method, source).to_bytes(adapts)
  prove every block_size: BlockSize {
    format.read_frame(bytes, block_size, adapts) == format.frame_at(bytes, block_size, adapts)
  } by {
    format.read_frame_is_frame_at(bytes, block_size, adapts)
  }

  bytes
}

fn Coded.frame(self, method: Method, source: Source) -> Frame {
  payload = match method {
    :bits_back => @drawn[..]
    :likeliest_path => @named[..]
  }

  ending: Ending? = if @ending is :full { :full } else { none }
  Frame { source, method, count: @count, ending, payload }
}
