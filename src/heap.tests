import ./samples { layout }

test "a block has its tag at both ends, and zeros between" {
  heap = Heap(layout("u4 f8 u36"))
  expect heap.bytes[..13] == [0x84, 0, 0, 0x84, 0x08, 0, 0, 0, 0, 0, 0, 0x08, 0xA4]
  expect heap.bytes[13..47].all(byte => byte == 0)
  expect heap.bytes[47] == 0xA4
}

test "the tags lead to each block's neighbors, and stop at the heap's ends" {
  blocks = layout(each("f48", "u48", "u4 f8 u36", "u7 f5 u3 f33"))
  heap = Heap(blocks)
  expect heap.blocks() == blocks
  for index, block in blocks {
    expect heap.block_before(block) == blocks.get(index - 1)
    expect heap.block_after(block) == blocks.get(index + 1)
  }
}

expect not fills_heap([])
expect not fills_heap(layout("u4 f40"))
expect not fills_heap(layout("u4 f44").reversed())
expect not fills_heap(layout("u4") + layout("f48"))
