// A plain model of the printed rules and the mistakes. It works on a list of sizes, never reads a
// tag, and calls none of the real code.
import ./allocator { Operation }
import ./mistakes { Mistake, Way }

// Lists each way to add `count` later mistakes to these, without two about a block's size or two
// that skip merges.
fn extensions(made: [Mistake], count: Int) -> List<List<Mistake>> {
  if made.count(mistake => Mistake.all[..4].has(mistake)) > 1 { return [] }
  if made.count(mistake => mistake.name.starts_with("no_merge")) > 1 { return [] }
  if count == 0 { return [made] }
  Mistake.all
    .filter(next => made.all(earlier => Int(earlier) < Int(next)))
    .flat_map(next => extensions(made + [next], count - 1))
}

// For each number of mistakes from 0 to 10, all that can be made together, in list order.
pub const by_count = List.filled_by(11, count => extensions([], count))

pub data Span { size: Int, is_used: Bool }

type Model { spans: List<Span>, made: List<Mistake>, way: Way, bytes: [u8; 48] = [0; 48] }

fn Model.draw(edit self) {
  if not @made.has(:stale_tags) { @bytes = [0; 48] }
  var at = 0
  for span in @spans {
    tag = u8(span.size + if span.is_used { 128 } else { 0 })
    @bytes[at] = tag
    at += span.size
    @bytes[at - 1] = tag
  }
}

fn Model.malloc(edit self, request: Int) {
  var size = request
  if not @made.has(:no_tags) and not @made.has(:pad_first) {
    size += if @made.has(:one_tag) { 1 } else { 2 }
  }

  while size % 4 != 0 and not @made.has(:no_padding) { size += 1 }
  if @made.has(:pad_first) { size += 2 }

  var fits = @spans.filter(span => not span.is_used and span.size >= size)
  if @made.has(:best_fit) { fits.sort_by(span => span.size) }
  chosen = fits.first() else return
  index = @spans.find(chosen) else panic("it came from the list")

  @spans[index].is_used = true
  if chosen.size - size >= 4 and not @made.has(:no_split) {
    @spans[index].size = size
    @spans.insert(index + 1, Span { size: chosen.size - size, is_used: false })
  }

  @draw()
}

fn Model.join_if_free(edit self, low: Int) {
  if low < 0 or low + 1 == @spans.size or @spans[low].is_used or @spans[low + 1].is_used { return }
  high = @spans.remove(low + 1)
  @spans[low].size += high.size
  if @way == :in_turn { @draw() }
}

fn Model.free(edit self, pointer: Int) {
  var index = 0
  while @spans[..index].sum(span => span.size) + 1 != pointer { index += 1 }
  @spans[index].is_used = false
  @draw()

  if @made.has(:no_merge) { return }
  if not @made.has(:no_merge_next) { @join_if_free(index) }
  if not @made.has(:no_merge_previous) { @join_if_free(index - 1) }
  @draw()
}

// An exercise, in the model's terms.
pub data Puzzle { spans: List<Span>, operations: List<Operation> }

pub fn Puzzle.first_calls(self, count: Int) -> Puzzle {
  Puzzle { spans: @spans, operations: @operations[..count] }
}

pub fn Puzzle.answer(self, made: [Mistake], way: Way = :in_turn) -> [u8; 48] {
  var model = Model { spans: @spans, made, way }
  model.draw()
  for operation in @operations {
    match operation {
      :malloc(request) => model.malloc(request)
      :free(pointer) => model.free(pointer)
    }
  }

  model.bytes
}

// Tries both ways for every mistake, so it doesn't assume which of them have two answers.
pub fn Puzzle.answers(self, made: [Mistake]) -> List<[u8; 48]> {
  var found = List<[u8; 48]>()
  for way in Way.all { found.push_unique(@answer(made, way)) }
  found
}

// Returns the explanations that have the fewest mistakes. For the right bytes, that's `[[]]`.
pub fn Puzzle.causes(self, bytes: [u8; 48]) -> List<List<Mistake>> {
  for sets in by_count {
    found = sets.filter(made => @answers(made).has(bytes))
    if not found.is_empty() { return found }
  }

  []
}

pub fn Puzzle.tests(self, made: [Mistake]) -> Bool {
  right = @answer([])
  @answers(made).all(bytes => bytes != right and @causes(bytes) == [made])
}

pub fn name(made: [Mistake]) -> Text {
  made.map(mistake => mistake.name.replace("_", "-")).join("+")
}
