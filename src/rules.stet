// The sheet's rules, by number, and what each mistake does instead. These are only for proofs: they
// say what the bytes have to become, and allocator.stet is proved to give just that. They use their
// own numbers and none of its code, so that one slip can't change both.
import ./allocator { Operation, Request }
import ./heap { Address, Block, Image, has_block, with_tags, without_boundary }
import ./mistakes { MistakeSet, Way }

// Rules 1 and 2. The block whose header is at this address, if there's one.
pub spec fn block_from(bytes: Image, start: Int) -> Block? {
  claim if result is some(block) { has_block(bytes, block) and block.start == start }
  claim every block: Block {
    if has_block(bytes, block) and block.start == start { result == block }
  }

  if not (0 <= start < 48) { return none }
  size = Int(bytes[start]) % 128
  if size < 2 or start + size > 48 { return none }
  block = Block { start, size, is_used: bytes[start] >= 128 }
  if has_block(bytes, block) { block } else { none }
}

// The block that ends just before this address, if there's one.
pub spec fn block_to(bytes: Image, end: Address) -> Block? {
  claim if result is some(block) { has_block(bytes, block) and block.start + block.size == end }
  claim every block: Block {
    if has_block(bytes, block) and block.start + block.size == end { result == block }
  }

  if end == 0 { return none }
  block = try block_from(bytes, end - bytes[end - 1] % 128)
  if block.start + block.size == end { block } else { none }
}

spec fn padded(size: Int) -> Int { (size + 3) / 4 * 4 }

// Rule 3.
pub spec fn needed(request: Request, made: MistakeSet) -> Int {
  match made.sizing {
    some(:no_padding) => request + 2
    some(:pad_first) => padded(request) + 2
    some(:one_tag) => padded(request + 1)
    some(:no_tags) => padded(request)
    else => padded(request + 2)
  }
}

pub spec fn fits(bytes: Image, block: Block, size: Int) -> Bool {
  has_block(bytes, block) and not block.is_used and block.size >= size
}

pub spec fn is_as_good(block: Block, other: Block, made: MistakeSet) -> Bool {
  if made.best_fit and block.size != other.size {
    block.size < other.size
  } else {
    block.start <= other.start
  }
}

// Rule 4.
pub spec fn is_choice(bytes: Image, block: Block, size: Int, made: MistakeSet) -> Bool {
  fits(bytes, block, size) and every other: Block {
    if fits(bytes, other, size) { is_as_good(block, other, made) }
  }
}

// Finds the block that rule 4 describes, by trying each address from `start` on.
pub spec fn choice(bytes: Image, size: Int, made: MistakeSet, start: Int) -> Block? {
  decreases 48 - start
  claim if result is some(block) { is_choice(bytes, block, size, made) }
  claim every block: Block {
    if block.start >= start and is_choice(bytes, block, size, made) { result == block }
  }

  if start >= 48 { return none }
  if block_from(bytes, start) is some(block) and is_choice(bytes, block, size, made) {
    return block
  }

  choice(bytes, size, made, start + 1)
}

// Rules 4 and 5.
pub spec fn after_malloc(bytes: Image, request: Request, made: MistakeSet) -> Image {
  size = needed(request, made)
  chosen = choice(bytes, size, made, 0) else return bytes
  left_over = chosen.size - size
  if left_over < 4 or made.no_split { return with_tags(bytes, Block { ..chosen, is_used: true }) }

  placed = with_tags(bytes, Block { start: chosen.start, size, is_used: true })
  with_tags(placed, Block { start: chosen.start + size, size: left_over, is_used: false })
}

// Rule 8. Merges the blocks that meet at this address, if both are free.
pub spec fn after_merge(bytes: Image, boundary: Int, made: MistakeSet) -> Image {
  high = block_from(bytes, boundary) else return bytes
  low = block_to(bytes, high.start) else return bytes
  if low.is_used or high.is_used { return bytes }

  cleared = if made.stale_tags { bytes } else { without_boundary(bytes, low, high) }
  with_tags(cleared, Block { start: low.start, size: low.size + high.size, is_used: false })
}

// The one block that this block and its two neighbors would make, if both of those are free.
pub spec fn with_both_neighbors(bytes: Image, block: Block) -> Block? {
  low = try block_to(bytes, block.start)
  high = try block_from(bytes, block.start + block.size)
  if low.is_used or high.is_used { return none }
  Block { start: low.start, size: low.size + block.size + high.size, is_used: false }
}

// Rules 6 and 7.
pub spec fn after_free(bytes: Image, pointer: Address, made: MistakeSet, way: Way) -> Image {
  block = block_from(bytes, pointer - 1) else return bytes
  var after = with_tags(bytes, Block { ..block, is_used: false })
  if made.merging == :no_merge { return after }
  if made.stale_tags
      and way == :in_one_go
      and made.merging is none  // A skipped merge stays skipped.
      and with_both_neighbors(after, block) is some(whole) {
    return with_tags(after, whole)
  }

  if made.merging != :no_merge_next { after = after_merge(after, block.start + block.size, made) }

  if made.merging != :no_merge_previous { after = after_merge(after, block.start, made) }
  after
}

pub spec fn after_call(bytes: Image, operation: Operation, made: MistakeSet, way: Way) -> Image {
  opaque

  match operation {
    :malloc(request) => after_malloc(bytes, request, made)
    :free(pointer) => after_free(bytes, pointer, made, way)
  }
}

pub spec fn after_calls(
  bytes: Image,
  operations: [Operation],
  made: MistakeSet,
  way: Way,
) -> Image {
  last = operations.last() else return bytes
  after_call(after_calls(bytes, operations[..operations.size - 1], made, way), last, made, way)
}

pub proof fn way_only_matters_to_stale_tags(
  bytes: Image,
  operations: [Operation],
  made: MistakeSet,
  way: Way,
) {
  require not made.stale_tags
  claim after_calls(bytes, operations, made, way) == after_calls(bytes, operations, made, :in_turn)

  if operations.size > 0 {
    way_only_matters_to_stale_tags(bytes, operations[..operations.size - 1], made, way)
  }
}

// Whether the call is a malloc that no free block is large enough for.
pub spec fn lacks_room(bytes: Image, operation: Operation, made: MistakeSet) -> Bool {
  operation is :malloc(request)
    and every block: Block { not fits(bytes, block, needed(request, made)) }
}
