// A first-fit allocator that splits blocks on malloc, and merges them on free. Given a mistake, it
// gets that one step wrong every time, and does the rest by the rules.
import ./heap { Address, Block, Heap, alignment, tag_bytes }
import ./mistakes { Mistake }

pub const max_request = 20
pub const smallest_split = 4

pub type Request = Int where 1 <= it <= max_request
pub type Operation = malloc(Request) | free(Address)

// `placed` was cut from the start of the free block `chosen`, which left `rest`.
pub data Placement { chosen: Block, placed: Block, rest: Block? }

// `freed` became part of `merged`, along with the neighbors that are given.
pub data Release { freed: Block, next: Block?, previous: Block?, merged: Block }

// What an operation did. A malloc that found no room has no placement.
pub type Outcome = allocated(request: Request, placement: Placement?) | released(Release)

pub fn size_needed(request: Request, mistake: Mistake?) -> Int {
  claim if mistake is none { result % 4 == 0 and request + 2 <= result < request + 2 + 4 }

  match mistake {
    some(:no_padding) => request + tag_bytes
    some(:pad_first) => request.round_up(alignment) + tag_bytes
    some(:one_tag) => (request + 1).round_up(alignment)
    some(:no_tags) => request.round_up(alignment)
    else => (request + tag_bytes).round_up(alignment)
  }
}

fn find_room(heap: Heap, size: Int, mistake: Mistake?) -> Block? {
  var smallest: Block? = none, next: Block? = heap.block_at(0)
  while next is some(block) {
    if not block.is_used and block.size >= size {
      if mistake != :best_fit { return block }
      if smallest is not some(other) or block.size < other.size { smallest = block }
    }

    next = heap.block_after(block)
  }

  smallest
}

fn malloc(edit heap: Heap, request: Request, mistake: Mistake?) -> Placement? {
  size = size_needed(request, mistake)
  chosen = try find_room(heap, size, mistake)
  spare = chosen.size - size
  if spare < smallest_split or mistake == :no_split {
    whole = Block { ..chosen, is_used: true }
    heap.write_tags(whole)
    return Placement { chosen, placed: whole, rest: none }
  }

  placed = Block { start: chosen.start, size, is_used: true }
  rest = Block { start: placed.end(), size: spare, is_used: false }
  heap.write_tags(placed)
  heap.write_tags(rest)
  Placement { chosen, placed, rest }
}

fn merge(edit heap: Heap, low: Block, high: Block, mistake: Mistake?) -> Block {
  merged = Block { start: low.start, size: low.size + high.size, is_used: false }
  if mistake != :stale_tags { heap.erase_boundary(high.start) }
  heap.write_tags(merged)
  merged
}

fn if_free(neighbor: Block?) -> Block? {
  block = try neighbor
  if block.is_used { none } else { block }
}

fn free(edit heap: Heap, pointer: Address, mistake: Mistake?) -> Release {
  freed = Block { ..heap.block_at(pointer - 1), is_used: false }
  heap.write_tags(freed)

  skips_next = mistake is some(:no_merge | :no_merge_next)
  skips_previous = mistake is some(:no_merge | :no_merge_previous)
  next = if skips_next { none } else { if_free(heap.block_after(freed)) }
  previous = if skips_previous { none } else { if_free(heap.block_before(freed)) }

  // The order decides which stale tags are left, so it has to be the one in the printed rules.
  var merged = freed
  if next is some(block) { merged = merge(edit heap, merged, block, mistake) }
  if previous is some(block) { merged = merge(edit heap, block, merged, mistake) }
  Release { freed, next, previous, merged }
}

// As in C, a free has to be given the pointer of a block that's in use.
pub fn apply(edit heap: Heap, operation: Operation, mistake: Mistake?) -> Outcome {
  match operation {
    :malloc(request) => :allocated(request, malloc(edit heap, request, mistake))
    :free(pointer) => :released(free(edit heap, pointer, mistake))
  }
}
