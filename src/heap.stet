// A tiny heap with boundary tags. The first and last byte of each block hold the same tag: the
// block's whole size, with the top bit set if it's in use.

pub const heap_size = 48
pub const alignment = 4
pub const tag_bytes = 2  // A header and a footer.
pub const used_flag: u8 = 0x80

pub type Address = Int where 0 <= it < heap_size
pub type BlockSize = Int where tag_bytes <= it <= heap_size

// The bytes of a heap, or what a student takes them to be. Their tags needn't make sense.
pub type Image = [u8; heap_size]

pub data Block { start: Address, size: BlockSize, is_used: Bool } where start + size <= heap_size

// Returns the first address after the block.
pub fn Block.end(self) -> Int { @start + @size }

pub fn Block.footer(self) -> Address { @end() - 1 }

// Returns the address that malloc gives out, and free takes back.
pub fn Block.pointer(self) -> Address { @start + 1 }

pub fn Block.tag(self) -> u8 {
  if @is_used { u8(@size) + used_flag } else { u8(@size) }
}

fn size_in(tag: u8) -> Int { tag % used_flag }

pub type Heap { pub readonly bytes: Image }

// Returns whether the blocks lie end to end, and fill the heap.
pub fn fills_heap(blocks: [Block]) -> Bool {
  var end = 0
  for block in blocks {
    if block.start != end { return false }
    end = block.end()
  }

  end == heap_size
}

pub fn Heap.new(blocks: [Block]) -> Heap {
  require fills_heap(blocks)

  var heap = Heap { bytes: [0; heap_size] }
  for block in blocks { heap.write_tags(block) }
  heap
}

pub fn Heap.block_at(self, start: Address) -> Block {
  tag = @bytes[start]
  Block { start, size: size_in(tag), is_used: tag >= used_flag }
}

pub fn Heap.block_after(self, block: Block) -> Block? {
  if block.end() == heap_size { none } else { @block_at(block.end()) }
}

// Steps back by the size in the footer that's just before the block.
pub fn Heap.block_before(self, block: Block) -> Block? {
  if block.start == 0 { none } else { @block_at(block.start - size_in(@bytes[block.start - 1])) }
}

pub fn Heap.blocks(self) -> List<Block> {
  var blocks = List<Block>(), next: Block? = @block_at(0)
  while next is some(block) {
    blocks.push(block)
    next = @block_after(block)
  }

  blocks
}

pub fn Heap.write_tags(edit self, block: Block) {
  claim @block_at(block.start) == block
  claim @bytes[block.footer()] == @bytes[block.start]

  @bytes[block.start] = block.tag()
  @bytes[block.footer()] = block.tag()
}

// Zeroes the header at `start`, and the footer that's just before it.
pub fn Heap.erase_boundary(edit self, start: Address) {
  require start > 0

  @bytes[start - 1] = 0
  @bytes[start] = 0
}
