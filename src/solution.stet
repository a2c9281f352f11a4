// The worked solution and the tutor's key. They tell what the allocator reports that it did.
import ./allocator { Placement, Release, Request }
import ./codes
import ./dump { address, hex }
import ./exercise { Exercise }
import ./heap { Address, Block, BlockSize, Heap, Image, alignment, tag_bytes }
import ./mistakes { MistakeSet, no_mistakes }
import ./sheet

pub fn block_list(heap: Heap) -> Text {
  heap.blocks()
    .map(block => "[{block.size} {if block.is_used { "used" } else { "free" }}]")
    .join("")
}

fn tags_of(block: Block) -> Text {
  "{hex(block.tag())} at {address(block.start)} and {address(block.footer())}"
}

fn explain_size(request: Request) -> Text {
  unpadded = request + tag_bytes
  padded = allocator.size_needed(request, no_mistakes)
  padding = if padded == unpadded {
    "already a multiple of {alignment}"
  } else {
    "padded to {padded}"
  }

  "With its tags, the block needs {request} + {tag_bytes} = {unpadded} bytes, {padding}."
}

fn explain_placement(placement: Placement?) -> List<Text> {
  Placement { chosen, placed, rest } =
    placement else return ["No free block is that large, so nothing changes."]
  choice = "The first free block that fits is the {chosen.size} bytes at {address(chosen.start)}."
  spare = rest else return [choice, "It fits exactly, so it isn't split. Write {tags_of(placed)}."]
  [
    choice,
    "Split it. The first {placed.size} bytes are in use: write {tags_of(placed)}.",
    "The other {spare.size} stay free: write {tags_of(spare)}.",
  ]
}

fn explain_merge(
  side: Str,
  low_size: BlockSize,
  high_size: BlockSize,
  boundary: Address,
) -> List<Text> {
  require boundary > 0

  [
    "The {side} block is free, so merge: {low_size} + {high_size} = {low_size + high_size} bytes.",
    "The tags where they met, at {address(boundary - 1)} and {address(boundary)}, become 00.",
  ]
}

fn explain_release(release: Release) -> List<Text> {
  Release { freed, next, previous, merged } = release
  var lines: List<Text> = [
    "The header at {address(freed.start)} says that the block is {freed.size} bytes.",
    "Mark it as free: write {tags_of(freed)}.",
  ]

  if next is some(block) {
    lines += explain_merge("next", freed.size, block.size, block.start)
  } else {
    lines.push("There's no free block just after it.")
  }

  if previous is some(block) {
    lines += explain_merge("previous", block.size, merged.size - block.size, freed.start)
  } else {
    lines.push("There's no free block just before it.")
  }

  if merged != freed {
    lines.push("The merged block ends up with {tags_of(merged)}.")
  }

  lines
}

pub fn worked(exercise: Exercise) -> Text {
  var before = copy exercise.start
  var paragraphs: List<Text> = [
    "WORKED SOLUTION",
    "Start at 0x00, and step from each header to the next by its size:",
    "    {block_list(before)}",
  ]

  for index, step in exercise.steps(no_mistakes) {
    reasons = match step.outcome {
      :allocated(request, placement) => [explain_size(request)] + explain_placement(placement)
      :released(release) => explain_release(release)
    }

    paragraphs.push(
      "Step {index + 1}: {sheet.call_text(step.operation)}\n  " + reasons.join("\n  ")
    )
    paragraphs.push("    {block_list(step.after)}")
    paragraphs.push(dump.marked_rows(step.after.bytes, before.bytes))
    before = step.after
  }

  paragraphs.push("So these bytes end up different:")
  paragraphs.push(dump.changed_rows(exercise.answer(no_mistakes), exercise.start.bytes))
  paragraphs.join("\n\n")
}

// Shows each different answer that the mistakes' ways of working give.
fn answer_grids(exercise: Exercise, made: MistakeSet) -> List<Text> {
  var paragraphs = List<Text>(), shown = List<Image>()
  for way in made.ways() {
    bytes = exercise.answer(made, way)
    if shown.has(bytes) { continue }
    if not shown.is_empty() {
      paragraphs.push("Or, if three blocks are merged {way.manner}:")
    }

    paragraphs.push(dump.changed_rows(bytes, exercise.start.bytes))
    shown.push(bytes)
  }

  paragraphs
}

pub fn key(exercise: Exercise, listed: [MistakeSet]) -> Text {
  proved require every made in listed { exercise.tests(made) }

  var paragraphs: List<Text> = [
    "ANSWER KEY {codes.encode(exercise)}",
    worked(exercise),
    "MISTAKES TESTED",
  ]
  for made in listed {
    paragraphs.push(made.heading())
    paragraphs += answer_grids(exercise, made)
  }

  paragraphs.join("\n\n")
}
