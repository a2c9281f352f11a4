// Heaps and exercises for the tests to start from.
import ./allocator { Operation }
import ./exercise { Exercise }
import ./heap { Block }

// Lays blocks end to end. "u8 f40" is 8 bytes in use, and then 40 free.
pub fn layout(text: Str) -> List<Block> {
  var blocks = List<Block>(), start = 0
  for word in text.words() {
    size = word[1..].to_int() else panic("a block is a letter and a size")
    blocks.push(Block { start, size, is_used: word.starts_with("u") })
    start += size
  }

  blocks
}

pub fn sample(blocks: Str, take operations: List<Operation>) -> Exercise {
  Exercise.from_blocks(layout(blocks), operations) else panic("the sample isn't an exercise")
}
