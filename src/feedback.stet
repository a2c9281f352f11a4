// What a student gets back: the verdict, any diagnosis, and the worked solution.
import ./codes
import ./diagnosis { Verdict }
import ./dump
import ./exercise { Exercise }
import ./heap { Image }
import ./mistakes { Mistake, no_mistakes }
import ./sheet
import ./solution

// The numbers are those of the rules in sheet.stet.
table advice(mistake: Mistake) -> Str {
  :no_padding          => "Rule 3: add the tags, and then pad up to a multiple of 4."
  :pad_first           => "Rule 3: the tags are added first, so that the whole block is padded."
  :one_tag or :no_tags => "Rule 3: a block's size includes both its header and its footer."
  :best_fit            => "Rule 4: stop at the first free block that's large enough."
  :no_split            => "Rule 5: the bytes that are left over become a free block of their own."
  :no_merge_next       => "Rule 7: the header just after a block says whether the next one is free."
  :no_merge_previous   => "Rule 7: the footer just before a block says if the previous one is free."
  :no_merge            => "Rule 7: free looks at both neighbors, and merges with any that are free."
  :stale_tags          => "Rule 8: the two tags where merged blocks met become 00."
}

// Shows the first step at which the mistake makes a difference, on its way to the student's bytes.
fn explain(exercise: Exercise, mistake: Mistake, bytes: Image) -> Text {
  proved require bytes != exercise.answer(no_mistakes)
  proved require any way in mistake.alone().ways() {
    exercise.answer(mistake.alone(), way) == bytes
  }

  claim never panics

  way = exercise.way_to(bytes, mistake.alone()) else panic("a diagnosed mistake gives these bytes")
  right = exercise.steps(no_mistakes)
  for index, step in exercise.steps(mistake.alone(), way) {
    expected = right[index].after
    if step.after == expected { continue }

    var lines: List<Text> = [
      "{mistake.label()}: {mistake.habit}",
      "That first matters at step {index + 1}, {sheet.call_text(step.operation)}.",
    ]

    // Stale tags change the bytes, but not the blocks.
    if step.after.blocks() != expected.blocks() {
      lines.push("  It gives:   {solution.block_list(step.after)}")
      lines.push("  instead of: {solution.block_list(expected)}")
    }

    lines.push(advice(mistake))
    return lines.join("\n  ")
  }

  panic("a diagnosed mistake gives a wrong answer")
}

table introduction(cause_count: Size) -> Str {
  0    => "No diagnosis: no single known mistake gives exactly your bytes."
  1    => "Diagnosis: an allocator with this mistake gives exactly your bytes."
  else => """
    Diagnosis: an allocator with any one of these mistakes gives exactly your bytes.
    This exercise can't tell them apart.
    """
}

pub fn report(exercise: Exercise, bytes: Image, verdict: Verdict) -> Text {
  proved require verdict == diagnosis.diagnose(exercise, bytes)

  var paragraphs: List<Text> = ["HEAP EXERCISE {codes.encode(exercise)}"]
  match verdict {
    :right => paragraphs.push("Right! Every byte matches.")
    :wrong(causes) => {
      paragraphs.push("Not right yet. This is your heap, with ^^ under each wrong byte:")
      paragraphs.push(dump.marked_rows(bytes, exercise.answer(no_mistakes)))
      paragraphs.push(introduction(causes.size))
      for mistake in causes { paragraphs.push(explain(exercise, mistake, bytes)) }
    }
  }

  paragraphs.push(solution.worked(exercise))
  paragraphs.join("\n\n")
}
