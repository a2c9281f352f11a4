// Heaps, exercises and sheets for the tests to start from.
import ./allocator { Operation, Request }
import ./codes
import ./dump
import ./exercise { Exercise }
import ./heap { Block }
import ./mistakes { Mistake, MistakeSet, no_mistakes }
import ./model { Puzzle, Span }

// The exercise that README.md and most of test/expected/ show.
pub const example_code = "R450-34Q2-3GC"
pub const example_sheet: Str = embed "../test/expected/sheet.txt"

pub fn exercise_of(code: Str) -> Exercise { codes.decode(code) else panic("not a code") }

pub fn example() -> Exercise { exercise_of(example_code) }

// Types over a sheet's last grid, column headings and all. In the example, that grid is lines 39 to
// 42 of the 44.
pub fn fill_in(page: Str, grid: Str) -> Text { page.replace(dump.blank_rows(), grid) }

// The example's right answer, as rows alone and as a whole sheet.
pub const right_rows = """
  00:  88 __ __ __  __ __ __ 88  88 __ __ 00  00 __ __ 88
  10:  0C __ __ __  __ __ __ 00  00 __ __ 0C  __ __ __ __
  20:  __ __ __ __  __ __ __ __  __ __ __ __  __ __ __ __
  """

pub const right_sheet = fill_in(example_sheet, with_headings(right_rows))

pub fn with_headings(rows: Str) -> Text { "{dump.ruler}\n{rows}" }

// Lays blocks end to end. "u8 f40" is 8 bytes in use, and then 40 free.
pub fn layout(text: Str) -> List<Block> {
  var blocks = List<Block>(), start = 0
  for word in text.words() {
    size = word[1..].to_int() else panic("a block is a letter and a size")
    blocks.push(Block { start, size, is_used: word.starts_with("u") })
    start += size
  }

  blocks
}

pub fn sample(blocks: Str, take operations: List<Operation>) -> Exercise {
  Exercise.from_blocks(layout(blocks), operations) else panic("the sample isn't an exercise")
}

pub fn spans_of(blocks: [Block]) -> List<Span> {
  blocks.map(block => Span { size: block.size, is_used: block.is_used })
}

pub fn puzzle_of(exercise: Exercise) -> Puzzle {
  Puzzle { spans: spans_of(exercise.start.blocks()), operations: exercise.operations }
}

pub fn set_of(made: [Mistake]) -> MistakeSet {
  var set = no_mistakes
  for mistake in made { set = set.plus(mistake) }
  set
}

type Units = Int where 1 <= it <= 12
type Draw = malloc(Request) | free(choice: u8)

// Values for a test to generate. Every valid exercise comes from some recipe.
pub type Recipe { blocks: List<(Units, Bool)>, first: Draw, rest: List<Draw> }

pub fn Recipe.exercise(self) -> Exercise {
  var blocks = List<Block>(), start = 0
  for (units, wants_used) in @blocks + [(12, true)] {
    if start == 48 { break }
    size = min(units * 4, 48 - start)
    blocks.push(Block { start, size, is_used: wants_used or blocks.last()?.is_used == false })
    start += size
  }

  var live = blocks.filter(block => block.is_used), operations = List<Operation>()
  for draw in [@first] + @rest {
    operations.push(match draw {
      :malloc(request) => :malloc(request)
      :free(_) if live.is_empty() => :malloc(1)
      :free(choice) => :free(live.remove(Int(choice) % live.size).pointer())
    })
  }

  Exercise.from_blocks(blocks, operations) else panic("the recipe isn't an exercise")
}
