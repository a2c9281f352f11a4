// A first-fit allocator that splits blocks on malloc, and merges them on free. Given mistakes, it
// gets those steps wrong every time, and does the rest by the rules.
import ./heap {
  Address, Block, Heap, Image, alignment, blocks_never_overlap, has_block, tag_bytes, tiles,
}
import ./mistakes { MistakeSet, Way, no_mistakes }
import ./rules

pub const max_request = 20
pub const smallest_split = 4

pub type Request = Int where 1 <= it <= max_request
pub type Operation = malloc(Request) | free(Address)

// `placed` was cut from the start of the free block `chosen`, which left `rest`.
pub data Placement { chosen: Block, placed: Block, rest: Block? }

// `freed` became part of `merged`, along with the neighbors that are given.
pub data Release { freed: Block, next: Block?, previous: Block?, merged: Block }
  where (next?.start else freed.end()) == freed.end()
    and merged.start == freed.start - (previous?.size else 0)
    and merged.end() == freed.end() + (next?.size else 0)

// What an operation did. A malloc that found no room has no placement.
pub type Outcome = allocated(request: Request, placement: Placement?) | released(Release)

// Whether the pointer is that of a block that's in use.
pub spec fn is_live(bytes: Image, pointer: Address) -> Bool {
  pointer > 0 and tiles(bytes, 0, pointer - 1) and bytes[pointer - 1] >= 128
}

// Whether each block in use is still there and in use, unless it's the one that was freed.
pub spec fn keeps_used_blocks(before: Image, after: Image, operation: Operation) -> Bool {
  every block: Block {
    if block.is_used and has_block(before, block) and operation != :free(block.start + 1) {
      has_block(after, block)
    }
  }
}

pub fn size_needed(request: Request, made: MistakeSet) -> Int {
  claim if made == no_mistakes { result % 4 == 0 and request + 2 <= result < request + 2 + 4 }
  claim result == rules.needed(request, made)

  match made.sizing {
    some(:no_padding) => request + tag_bytes
    some(:pad_first) => request.round_up(alignment) + tag_bytes
    some(:one_tag) => (request + 1).round_up(alignment)
    some(:no_tags) => request.round_up(alignment)
    else => (request + tag_bytes).round_up(alignment)
  }
}

fn find_room(heap: Heap, size: Int, made: MistakeSet) -> Block? {
  claim match result {
    some(chosen) => rules.is_choice(heap.bytes, chosen, size, made)
    none => every block: Block { not rules.fits(heap.bytes, block, size) }
  }

  claim never panics
  claim terminates

  var smallest: Block? = none, next: Block? = heap.block_at(0)
  while next is some(block) {
    invariant if next is some(pending) { has_block(heap.bytes, pending) }
    invariant if smallest is some(best) {
      made.best_fit and rules.fits(heap.bytes, best, size) and best.start < (next?.start else 48)
    }

    invariant every seen: Block {
      if seen.start < (next?.start else 48) and rules.fits(heap.bytes, seen, size) {
        smallest is some(best) and rules.is_as_good(best, seen, made)
      }
    }

    decreases 48 - (next?.start else 48)

    proof blocks_never_overlap(heap.bytes, block)
    if not block.is_used and block.size >= size {
      if not made.best_fit { return block }
      if smallest is not some(other) or block.size < other.size { smallest = block }
    }

    next = heap.block_after(block)
  }

  smallest
}

fn malloc(edit heap: Heap, request: Request, made: MistakeSet) -> Placement? {
  claim heap.bytes == rules.after_malloc(old heap.bytes, request, made)
  claim (result is none) == rules.lacks_room(old heap.bytes, :malloc(request), made)
  claim keeps_used_blocks(old heap.bytes, heap.bytes, :malloc(request))
  claim never panics
  claim terminates

  size = size_needed(request, made)
  chosen = try find_room(heap, size, made)
  proof blocks_never_overlap(heap.bytes, chosen)
  if chosen.size - size < smallest_split or made.no_split {
    return Placement { chosen, placed: heap.mark(chosen, is_used: true), rest: none }
  }

  (placed, rest) = heap.split(chosen, size)
  Placement { chosen, placed, rest }
}

fn if_free(neighbor: Block?) -> Block? {
  block = try neighbor
  if block.is_used { none } else { block }
}

fn free(edit heap: Heap, pointer: Address, made: MistakeSet, way: Way) -> Release {
  proved require is_live(heap.bytes, pointer)
  claim heap.bytes == rules.after_free(old heap.bytes, pointer, made, way)
  claim keeps_used_blocks(old heap.bytes, heap.bytes, :free(pointer))
  claim never panics

  target = heap.block_at(pointer - 1)
  proof blocks_never_overlap(heap.bytes, target)
  freed = heap.mark(target, is_used: false)

  skips_next = made.merging is some(:no_merge | :no_merge_next)
  skips_previous = made.merging is some(:no_merge | :no_merge_previous)
  next = if skips_next { none } else { if_free(heap.block_after(freed)) }
  previous = if skips_previous { none } else { if_free(heap.block_before(freed)) }
  proof if next is some(block) { blocks_never_overlap(heap.bytes, block) }
  proof if previous is some(block) { blocks_never_overlap(heap.bytes, block) }

  erases = not made.stale_tags
  if not erases and way == :in_one_go and previous is some(first) and next is some(last) {
    return Release { freed, next, previous, merged: heap.merge_across(first, last) }
  }

  // The order decides which stale tags are left, so it has to be the one in the printed rules.
  var merged = freed
  if next is some(block) { merged = heap.merge(merged, block, erases) }
  if previous is some(block) { merged = heap.merge(block, merged, erases) }
  Release { freed, next, previous, merged }
}

// As in C, a free has to be given the pointer of a block that's in use.
pub fn apply(
  edit heap: Heap,
  operation: Operation,
  made: MistakeSet,
  way: Way = :in_turn,
) -> Outcome {
  proved require if operation is :free(pointer) { is_live(heap.bytes, pointer) }
  claim heap.bytes == rules.after_call(old heap.bytes, operation, made, way)
  claim (result is :allocated(_, none)) == rules.lacks_room(old heap.bytes, operation, made)
  claim keeps_used_blocks(old heap.bytes, heap.bytes, operation)
  claim never panics
  claim terminates

  match operation {
    :malloc(request) => :allocated(request, malloc(edit heap, request, made))
    :free(pointer) => :released(free(edit heap, pointer, made, way))
  }
}

pub proof fn other_pointers_stay_live(before: Heap, after: Heap, operation: Operation) {
  require keeps_used_blocks(before.bytes, after.bytes, operation)
  claim every pointer: Address {
    if is_live(before.bytes, pointer) and operation != :free(pointer) {
      is_live(after.bytes, pointer)
    }
  } by {
    prove has_block(after.bytes, before.block_at(pointer - 1))
  }
}
