// What a student gets back: the verdict, any diagnosis, and the worked solution.
import ./codes
import ./diagnosis { Verdict }
import ./dump
import ./exercise { Exercise }
import ./heap { Heap, Image }
import ./mistakes { Mistake, MistakeSet, Way, no_mistakes }
import ./sheet
import ./solution

// The numbers are those of the rules in sheet.stet.
table advice(mistake: Mistake) -> Str {
  :no_padding          => "Rule 3: add the tags, and then pad up to a multiple of 4."
  :pad_first           => "Rule 3: the tags are added first, so that the whole block is padded."
  :one_tag or :no_tags => "Rule 3: a block's size includes both its header and its footer."
  :best_fit            => "Rule 4: stop at the first free block that's large enough."
  :no_split            => "Rule 5: the bytes that are left over become a free block of their own."
  :no_merge_next       => "Rule 7: the header just after a block says whether the next one is free."
  :no_merge_previous   => "Rule 7: the footer just before a block says if the previous one is free."
  :no_merge            => "Rule 7: free looks at both neighbors, and merges with any that are free."
  :stale_tags          => "Rule 8: the two tags where merged blocks met become 00."
}

data Paragraph { step_index: Size, text: Text }

// Taking one mistake out of a combination leaves the others, so that may not give the right blocks.
fn contrast(given: Heap, without: Heap, right: Heap) -> List<Text> {
  var lines: List<Text> = ["  It gives:   {solution.block_list(given)}"]
  if without.blocks() == right.blocks() {
    lines.push("  instead of: {solution.block_list(right)}")
  } else {
    lines.push("  without it: {solution.block_list(without)}")
    lines.push("  rules give: {solution.block_list(right)}")
  }

  lines
}

// Shows the first step at which one of the mistakes makes a difference, given the others.
fn explain_mistake(exercise: Exercise, made: MistakeSet, way: Way, mistake: Mistake) -> Paragraph {
  proved require exercise.answer(made, way) != exercise.answer(made.without(mistake), way)
  claim never panics

  steps_without = exercise.steps(made.without(mistake), way)
  for index, step in exercise.steps(made, way) {
    without = steps_without[index].after
    if step.after == without { continue }

    var lines: List<Text> = [
      mistake.heading(),
      "That first matters at step {index + 1}, {sheet.call_text(step.operation)}.",
    ]

    // Stale tags change the bytes, but not the blocks.
    if step.after.blocks() != without.blocks() {
      lines += contrast(step.after, without, exercise.steps(no_mistakes)[index].after)
    }

    lines.push(advice(mistake))
    return Paragraph { step_index: index, text: lines.join("\n  ") }
  }

  panic("each diagnosed mistake changes the answer")
}

// Shows how the mistakes lead to the student's bytes.
fn explain(exercise: Exercise, made: MistakeSet, bytes: Image) -> Text {
  proved require diagnosis.is_simplest(exercise, bytes, made)
  claim never panics

  way = exercise.way_to(bytes, made) else panic("the diagnosed mistakes give these bytes")
  var paragraphs = List<Paragraph>()
  for mistake in made.members() {
    // The others can't give these bytes without it, since they'd be a simpler explanation.
    proof exercise.every_way_is_covered(made.without(mistake), way)
    paragraphs.push(explain_mistake(exercise, made, way, mistake))
  }

  paragraphs.sort_by(paragraph => paragraph.step_index)  // Ties stay in the name's order.
  text = paragraphs.map(paragraph => paragraph.text).join("\n\n")

  // A single mistake's paragraph already opens with its heading.
  if made.is_combination() { "{made.heading()}\n\n{text}" } else { text }
}

fn introduction(causes: [MistakeSet]) -> Text {
  kind = if causes.any(made => made.is_combination()) { "combination" } else { "mistake" }
  match causes.size {
    0 => "No diagnosis: no known mistake or combination gives exactly your bytes."
    1 => "Diagnosis: an allocator with this {kind} gives exactly your bytes."
    else => """
      Diagnosis: an allocator with any one of these {kind}s gives exactly your bytes.
      This exercise can't tell them apart.
      """
  }
}

pub fn report(exercise: Exercise, bytes: Image, verdict: Verdict) -> Text {
  proved require verdict == diagnosis.diagnose(exercise, bytes)

  var paragraphs: List<Text> = ["{sheet.title} {codes.encode(exercise)}"]
  match verdict {
    :right => paragraphs.push("Right! Every byte matches.")
    :wrong(causes) => {
      paragraphs.push("Not right yet. This is your heap, with ^^ under each wrong byte:")
      paragraphs.push(dump.marked_rows(bytes, exercise.answer(no_mistakes)))
      paragraphs.push(introduction(causes))
      for made in causes { paragraphs.push(explain(exercise, made, bytes)) }
    }
  }

  paragraphs.push(solution.worked(exercise))
  paragraphs.join("\n\n")
}
