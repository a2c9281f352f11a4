// A tiny heap with boundary tags. The first and last byte of each block hold the same tag: the
// block's whole size, with the top bit set if it's in use.
part proofs/heap

pub const heap_size = 48
pub const alignment = 4
pub const tag_bytes = 2  // A header and a footer.
pub const used_flag: u8 = 0x80

pub type Address = Int where 0 <= it < heap_size
pub type BlockSize = Int where tag_bytes <= it <= heap_size

// The bytes of a heap, or what a student takes them to be. Their tags needn't make sense.
pub type Image = [u8; heap_size]

pub data Block { start: Address, size: BlockSize, is_used: Bool } where start + size <= heap_size

// Returns the first address after the block.
pub fn Block.end(self) -> Int { @start + @size }

pub fn Block.footer(self) -> Address { @end() - 1 }

// Returns the address that malloc gives out, and free takes back.
pub fn Block.pointer(self) -> Address { @start + 1 }

pub fn Block.tag(self) -> u8 {
  if @is_used { u8(@size) + used_flag } else { u8(@size) }
}

fn size_in(tag: u8) -> Int { tag % used_flag }

// Whether blocks with matching tags lie end to end from one address to the other.
pub spec fn tiles(bytes: Image, from: Int, to: Int) -> Bool {
  decreases to - from
  claim if result { 0 <= from <= to <= 48 }

  if not (0 <= from <= to <= 48) { return false }
  if from == to { return true }
  end = from + bytes[from] % 128
  from + 2 <= end <= to and bytes[end - 1] == bytes[from] and tiles(bytes, end, to)
}

pub spec fn tag_of(block: Block) -> u8 {
  u8(block.size + if block.is_used { 128 } else { 0 })
}

pub spec fn has_tags(bytes: Image, block: Block) -> Bool {
  bytes[block.start] == tag_of(block) and bytes[block.start + block.size - 1] == tag_of(block)
}

// Whether a walk from address 0 meets this block. Stale tags inside a block don't count.
pub spec fn has_block(bytes: Image, block: Block) -> Bool {
  tiles(bytes, 0, block.start) and has_tags(bytes, block)
}

pub spec fn with_tags(bytes: Image, block: Block) -> Image {
  var changed = bytes
  changed[block.start] = tag_of(block)
  changed[block.start + block.size - 1] = tag_of(block)
  changed
}

pub spec fn without_boundary(bytes: Image, low: Block, high: Block) -> Image {
  var changed = bytes
  changed[low.start + low.size - 1] = 0
  changed[high.start] = 0
  changed
}

pub type Heap { pub readonly bytes: Image }
  // Blocks fill the heap, and each has the same tag at both ends.
  claim tiles(@bytes, 0, 48)

// Returns whether the blocks lie end to end, and fill the heap.
pub fn fills_heap(blocks: [Block]) -> Bool {
  claim result == reach(blocks, 48)

  var end = 0
  for index, block in blocks {
    invariant reach(blocks[..index], end)

    if block.start != end { return false }
    end = block.end()
  }

  end == heap_size
}

// Whether the blocks lie end to end from address 0 to `end`.
pub spec fn reach(blocks: [Block], end: Int) -> Bool {
  if blocks.size == 0 { return end == 0 }
  blocks[0].start == 0
    and blocks[blocks.size - 1].end() == end
    and every index in 1..blocks.size { blocks[index].start == blocks[index - 1].end() }
}

fn write_tags(edit bytes: Image, block: Block) {
  claim bytes == with_tags(old bytes, block)

  bytes[block.start] = block.tag()
  bytes[block.footer()] = block.tag()
}

pub fn Heap.new(blocks: [Block]) -> Heap {
  require fills_heap(blocks)
  claim every block: Block { has_block(result.bytes, block) == blocks.has(block) }

  var bytes: Image = [0; heap_size]
  for index, block in blocks {
    invariant every done in 0..index {
      has_block(bytes, blocks[done]) and blocks[done].end() <= blocks[index - 1].end()
    }

    proof appending_keeps_blocks(bytes, block)
    write_tags(edit bytes, block)
  }

  proof no_room_for_others(bytes, blocks, blocks.size)
  Heap { bytes }
}

pub fn Heap.block_at(self, start: Address) -> Block {
  proved require tiles(@bytes, 0, start)
  claim result.start == start and has_block(@bytes, result)
  claim never panics

  proof walks_agree(@bytes, 0, start, 48)
  tag = @bytes[start]
  Block { start, size: size_in(tag), is_used: tag >= used_flag }
}

pub fn Heap.block_after(self, block: Block) -> Block? {
  proved require has_block(@bytes, block)
  claim match result {
    some(next) => has_block(@bytes, next) and next.start == block.end()
    none => block.end() == 48
  }

  claim never panics

  proof walk_passes(@bytes, block)
  if block.end() == heap_size { none } else { @block_at(block.end()) }
}

// Steps back by the size in the footer that's just before the block.
pub fn Heap.block_before(self, block: Block) -> Block? {
  proved require has_block(@bytes, block)
  claim match result {
    some(previous) => has_block(@bytes, previous) and previous.end() == block.start
    none => block.start == 0
  }

  claim never panics

  proof walk_steps_back(@bytes, 0, block.start)
  if block.start == 0 { none } else { @block_at(block.start - size_in(@bytes[block.start - 1])) }
}

pub fn Heap.blocks(self) -> List<Block> {
  claim reach(result, 48) and every block in result { has_block(@bytes, block) }
  claim never panics
  claim terminates

  var blocks = List<Block>(), next: Block? = @block_at(0)
  while next is some(block) {
    invariant reach(blocks, next?.start else 48) and blocks.size <= (next?.start else 48)
    decreases 48 - (next?.start else 48)

    blocks.push(block)
    next = @block_after(block)
  }

  blocks
}

// Marks a block as in use or as free, and returns it as it then is.
pub fn Heap.mark(edit self, block: Block, is_used: Bool) -> Block {
  proved require has_block(@bytes, block)
  claim result == Block { ..block, is_used } and @bytes == with_tags(old @bytes, result)
  claim has_block(@bytes, result) and keeps_others(old @bytes, @bytes, block)

  marked = Block { ..block, is_used }
  write_tags(edit @bytes, marked)
  proof retiling_keeps_others(old @bytes, @bytes, block)
  marked
}

// Cuts a block in two, and returns the parts: `size` bytes in use, and then the rest, which is
// free.
pub fn Heap.split(edit self, block: Block, size: BlockSize) -> (Block, Block) {
  require size + tag_bytes <= block.size
  proved require has_block(@bytes, block)
  claim result.0 == Block { start: block.start, size, is_used: true }
  claim result.1 == Block { start: block.start + size, size: block.size - size, is_used: false }
  claim @bytes == with_tags(with_tags(old @bytes, result.0), result.1)
  claim has_block(@bytes, result.0) and has_block(@bytes, result.1)
  claim keeps_others(old @bytes, @bytes, block)

  placed = Block { start: block.start, size, is_used: true }
  rest = Block { start: placed.end(), size: block.size - size, is_used: false }
  write_tags(edit @bytes, placed)
  write_tags(edit @bytes, rest)
  proof walk_passes(old @bytes, block)
  proof retiling_keeps_others(old @bytes, @bytes, block)
  (placed, rest)
}

// Makes one free block of two neighbors. With `erases`, the two tags where they met become 0.
pub fn Heap.merge(edit self, low: Block, high: Block, erases: Bool) -> Block {
  require low.end() == high.start
  proved require has_block(@bytes, low) and has_block(@bytes, high)
  claim result == Block { start: low.start, size: low.size + high.size, is_used: false }
  claim @bytes
    == with_tags(if erases { without_boundary(old @bytes, low, high) } else { old @bytes }, result)
  claim has_block(@bytes, result) and keeps_others(old @bytes, @bytes, result)

  merged = Block { start: low.start, size: low.size + high.size, is_used: false }
  if erases {
    @bytes[low.footer()] = 0
    @bytes[high.start] = 0
  }

  write_tags(edit @bytes, merged)
  proof retiling_keeps_others(old @bytes, @bytes, merged)
  merged
}

// Makes one free block of these two and all that's between them. It only writes that block's tags.
pub fn Heap.merge_across(edit self, first: Block, last: Block) -> Block {
  require first.end() <= last.start
  proved require has_block(@bytes, first) and has_block(@bytes, last)
  claim result == Block { start: first.start, size: last.end() - first.start, is_used: false }
  claim @bytes == with_tags(old @bytes, result)
  claim has_block(@bytes, result) and keeps_others(old @bytes, @bytes, result)

  merged = Block { start: first.start, size: last.end() - first.start, is_used: false }
  write_tags(edit @bytes, merged)
  proof retiling_keeps_others(old @bytes, @bytes, merged)
  merged
}

// Whether each block that's wholly outside `area` is still there afterward.
pub spec fn keeps_others(before: Image, after: Image, area: Block) -> Bool {
  every other: Block {
    if has_block(before, other) and are_apart(other, area) { has_block(after, other) }
  }
}

pub spec fn are_apart(one: Block, other: Block) -> Bool {
  one.start + one.size <= other.start or other.start + other.size <= one.start
}
