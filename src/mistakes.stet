// The misunderstandings that the allocator can act out. `habit` follows "an allocator that".
pub table Mistake   | habit: Str {
  no_padding        | "forgets to pad a block's size"
  pad_first         | "pads the request first, and adds the tags afterward"
  one_tag           | "counts only one of a block's two tags in its size"
  no_tags           | "counts neither of a block's tags in its size"
  best_fit          | "takes the smallest free block that fits, not the first"
  no_split          | "hands out a whole free block without splitting it"
  no_merge_next     | "skips the merge with the next block"
  no_merge_previous | "skips the merge with the previous block"
  no_merge          | "never merges free blocks"
  stale_tags        | "leaves the old tags inside a merged block"
}

// Returns the name as it's typed on the command line.
pub fn Mistake.label(self) -> Text { @name.replace("_", "-") }

pub fn Mistake.heading(self) -> Text { "{@label()}: {@habit}" }

pub type SizeMistake = Mistake where it is :no_padding | :pad_first | :one_tag | :no_tags
pub type MergeMistake = Mistake where it is :no_merge_next | :no_merge_previous | :no_merge

// Two mistakes about a block's size, or two about merging, can't be in one combination.
pub fn Mistake.clashes_with(self, other: Mistake) -> Bool {
  are_both_sizing = SizeMistake.of(self) is not none and SizeMistake.of(other) is not none
  are_both_merging = MergeMistake.of(self) is not none and MergeMistake.of(other) is not none
  self != other and (are_both_sizing or are_both_merging)
}

// The mistakes that one allocator makes, each at every chance. Two or more are a combination.
pub data MistakeSet {
  sizing: SizeMistake? = none,
  best_fit: Bool = false,
  no_split: Bool = false,
  merging: MergeMistake? = none,
  stale_tags: Bool = false,
}

pub const no_mistakes = MistakeSet {}

pub fn MistakeSet.has(self, mistake: Mistake) -> Bool {
  match mistake {
    :no_padding | :pad_first | :one_tag | :no_tags => @sizing == mistake
    :best_fit => @best_fit
    :no_split => @no_split
    :no_merge_next | :no_merge_previous | :no_merge => @merging == mistake
    :stale_tags => @stale_tags
  }
}

// Adds the mistake, in place of any that it clashes with.
pub fn MistakeSet.plus(self, mistake: Mistake) -> MistakeSet {
  match mistake {
    :no_padding | :pad_first | :one_tag | :no_tags => MistakeSet { ..self, sizing: mistake }
    :best_fit => MistakeSet { ..self, best_fit: true }
    :no_split => MistakeSet { ..self, no_split: true }
    :no_merge_next | :no_merge_previous | :no_merge => MistakeSet { ..self, merging: mistake }
    :stale_tags => MistakeSet { ..self, stale_tags: true }
  }
}

pub fn MistakeSet.without(self, mistake: Mistake) -> MistakeSet {
  claim every other: Mistake { result.has(other) == (@has(other) and other != mistake) }
  claim if @has(mistake) { result.size() == @size() - 1 }

  MistakeSet {
    sizing: if @sizing == mistake { none } else { @sizing },
    best_fit: @best_fit and mistake != :best_fit,
    no_split: @no_split and mistake != :no_split,
    merging: if @merging == mistake { none } else { @merging },
    stale_tags: @stale_tags and mistake != :stale_tags,
  }
}

// Only the tests call this. It stays here so that its claim is proved.
pub fn Mistake.alone(self) -> MistakeSet {
  claim every other: Mistake { result.has(other) == (other == self) }

  no_mistakes.plus(self)
}

pub fn MistakeSet.members(self) -> List<Mistake> { Mistake.all.filter(mistake => @has(mistake)) }

pub const max_mistakes = 5  // One for each of a set's fields.

pub type SetSize = Int where 0 <= it <= max_mistakes

pub fn MistakeSet.size(self) -> SetSize { Mistake.all.count(mistake => @has(mistake)) }

pub fn MistakeSet.is_combination(self) -> Bool { @size() > 1 }

pub fn MistakeSet.label(self) -> Text { @members().map(mistake => mistake.label()).join("+") }

// Returns the line that opens its part of a key or a diagnosis.
pub fn MistakeSet.heading(self) -> Text {
  proved require self != no_mistakes

  if @is_combination() { "Together: {@label()}" } else { @members()[0].heading() }
}

// Gives each set once: by fewest mistakes, then by the first mistake, then the second, and so on.
pub fn in_list_order(sets: [MistakeSet]) -> List<MistakeSet> {
  claim every set: MistakeSet { result.has(set) == sets.has(set) }

  var sorted = sets.sorted_by(set => (set.size(), set.members().map(mistake => Int(mistake))))
  sorted.dedup()
  sorted
}

fn list_sets(size: SetSize) -> List<MistakeSet> {
  var sets: List<MistakeSet> = [no_mistakes]
  for mistake in Mistake.all { sets += sets.map(set => set.plus(mistake)) }
  in_list_order(sets.filter(set => set.size() == size))
}

const sets_by_size = List.filled_by(max_mistakes + 1, size => list_sets(size))

// Returns every set of this many mistakes, in list order.
pub fn sets_of_size(size: SetSize) -> [MistakeSet] {
  claim every set: MistakeSet { result.has(set) == (set.size() == size) }

  sets_by_size[size]
}

// How a freed block is merged with free blocks on both sides: with new tags for each merge, or
// only for the final block. A student keeps to one way for a whole exercise.
pub table Way | manner: Str {
  in_turn     | "in turn"
  in_one_go   | "in one go"
}

// Returns the ways of working that can give different bytes. The tags of the first merge only
// matter to someone who leaves them behind.
pub fn MistakeSet.ways(self) -> [Way] {
  claim every way: Way { result.has(way) == (way == :in_turn or @has(:stale_tags)) }

  if @stale_tags { Way.all[..] } else { Way.all[..1] }
}
