// Compares the starting heap and the calls on a sheet that's handed back with its exercise's.

// Where a sheet's lines first depart from the exercise's. `at` is an index into the sheet's lines,
// or their count if they stop too soon.
pub data Difference { at: Size, missing: Text? }

// The rows or the calls may be left out, but only whole.
pub fn compare(shown: [Text], rows: [Text], calls: [Text]) -> Difference? {
  // A sheet only passes if it shows nothing but the exercise's heap and calls, in their order.
  claim if result is none {
    shown.is_empty() or shown == rows or shown == calls or shown == rows + calls
  }

  // Every such sheet does pass, given that a row can't be taken for a call.
  claim if shown.is_empty() or shown == rows or shown == calls or shown == rows + calls {
    result is none or calls.any(call => rows.has(call))
  }

  claim if result is some(difference) { difference.at <= shown.size }

  if shown.is_empty() or shown == rows { return none }
  due = if rows.has(shown[0]) { rows + calls } else { copy calls }
  for at, line in due {
    found = shown.get(at) else return Difference { at, missing: line }
    if found == line { continue }

    // The line was left out if the sheet goes on with a later one, and is short of this one.
    is_missing = due[at..].has(found) and copies(shown, line) < copies(due, line)
    return Difference { at, missing: if is_missing { line } else { none } }
  }

  if shown.size > due.size { Difference { at: due.size, missing: none } } else { none }
}

fn copies(lines: [Text], line: Text) -> Size { lines.count(other => other == line) }
