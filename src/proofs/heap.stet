// Lemmas about walking from header to header.
part of heap

spec fn next_header(bytes: Image, at: Address) -> Int { at + bytes[at] % 128 }

proof fn walks_join(bytes: Image, from: Int, middle: Int, to: Int) {
  require tiles(bytes, from, middle), tiles(bytes, middle, to)
  decreases middle - from
  claim tiles(bytes, from, to)

  if from < middle { walks_join(bytes, next_header(bytes, from), middle, to) }
}

// A longer walk passes through the end of a shorter one.
proof fn walks_agree(bytes: Image, from: Int, middle: Int, to: Int) {
  require tiles(bytes, from, middle), tiles(bytes, from, to), middle <= to
  decreases middle - from
  claim tiles(bytes, middle, to)

  if from < middle { walks_agree(bytes, next_header(bytes, from), middle, to) }
}

proof fn walk_steps_back(bytes: Image, from: Int, to: Int) {
  require tiles(bytes, from, to)
  decreases to - from
  claim if from < to {
    start = to - bytes[to - 1] % 128
    tiles(bytes, from, start) and start + 2 <= to and bytes[start] == bytes[to - 1]
  }

  if from < to { walk_steps_back(bytes, next_header(bytes, from), to) }
}

proof fn walk_passes(bytes: Image, block: Block) {
  require has_block(bytes, block)
  claim tiles(bytes, 0, block.end())

  walks_join(bytes, 0, block.start, block.end())
}

proof fn walk_ignores_the_rest(before: Image, after: Image, from: Int, to: Int) {
  require tiles(before, from, to), every at in from..to { after[at] == before[at] }
  decreases to - from
  claim tiles(after, from, to)

  if from < to {
    walk_ignores_the_rest(before, after, next_header(before, from), to)
  }
}

pub proof fn blocks_never_overlap(bytes: Image, block: Block) {
  require has_block(bytes, block)
  claim every other: Block {
    if has_block(bytes, other) { other == block or are_apart(other, block) }
  } by {
    if other.start <= block.start {
      walks_agree(bytes, 0, other.start, block.start)
    } else {
      walks_agree(bytes, 0, block.start, other.start)
    }
  }
}

proof fn appending_keeps_blocks(bytes: Image, block: Block) {
  require tiles(bytes, 0, block.start)
  claim has_block(with_tags(bytes, block), block) and tiles(with_tags(bytes, block), 0, block.end())
  claim every other: Block {
    if has_block(bytes, other) and other.end() <= block.start {
      has_block(with_tags(bytes, block), other)
    }
  } by {
    walk_ignores_the_rest(bytes, with_tags(bytes, block), 0, other.start)
  }

  walk_passes(with_tags(bytes, block), block)
}

// The blocks in an area can be replaced by any others that fill it.
proof fn retiling_keeps_others(before: Image, after: Image, area: Block) {
  require tiles(before, 0, 48), tiles(before, 0, area.start), tiles(before, 0, area.end())
  require tiles(after, area.start, area.end())
  require every at in 0..48 { area.start <= at < area.end() or after[at] == before[at] }
  claim tiles(after, 0, area.start) and tiles(after, 0, 48) and keeps_others(before, after, area)

  walk_ignores_the_rest(before, after, 0, area.start)
  walks_join(after, 0, area.start, area.end())
  prove every at in 0..=48 {
    if tiles(before, 0, at) and not (area.start < at < area.end()) { tiles(after, 0, at) }
  } by {
    if at <= area.start {
      // A walk that stops short of the area reads nothing that changed.
      walk_ignores_the_rest(before, after, 0, at)
    } else {
      // Any other walk crosses it, and then goes on as it did before.
      walks_agree(before, 0, area.end(), at)
    }
  }
}

// Where the first `count` of these blocks lie, there's no other.
proof fn no_room_for_others(bytes: Image, blocks: [Block], count: Int) {
  require 0 <= count <= blocks.size, reach(blocks, 48)
  require every block in blocks { has_block(bytes, block) }
  decreases count
  claim every other: Block {
    if count > 0 and has_block(bytes, other) and other.start < blocks[count - 1].end() {
      blocks.has(other)
    }
  }

  if count > 0 {
    no_room_for_others(bytes, blocks, count - 1)
    blocks_never_overlap(bytes, blocks[count - 1])
  }
}
