// The misunderstandings that the allocator can act out. `habit` follows "an allocator that".
pub table Mistake   | habit: Str {
  no_padding        | "forgets to pad a block's size"
  pad_first         | "pads the request first, and adds the tags afterward"
  one_tag           | "counts only one of a block's two tags in its size"
  no_tags           | "counts neither of a block's tags in its size"
  best_fit          | "takes the smallest free block that fits, not the first"
  no_split          | "hands out a whole free block without splitting it"
  no_merge_next     | "skips the merge with the next block"
  no_merge_previous | "skips the merge with the previous block"
  no_merge          | "never merges free blocks"
  stale_tags        | "leaves the old tags inside a merged block"
}

// Returns the name as it's typed on the command line.
pub fn Mistake.label(self) -> Text { @name.replace("_", "-") }

// How a freed block is merged with free blocks on both sides: with new tags for each merge, or
// only for the final block. A student keeps to one way for a whole exercise.
pub type Way = in_turn | in_one_go

// Returns the ways of working that can give different bytes. The tags of the first merge only
// matter to someone who leaves them behind.
pub fn Mistake.ways(self) -> [Way] {
  claim every way: Way { result.has(way) == (way == :in_turn or self == :stale_tags) }

  if self == :stale_tags { Way.all[..] } else { Way.all[..1] }
}
