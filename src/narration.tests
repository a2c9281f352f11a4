// What a worked solution has to say. It's worked out from the model's bytes before and after each
// call, and not from what the allocator reports that it did.
import ./allocator { Operation }
import ./heap { Image }

data Stretch { first: Int, last: Int, size: Int, is_used: Bool }

fn stretches(bytes: Image) -> List<Stretch> {
  var found = List<Stretch>(), first = 0
  while first < 48 {
    size = Int(bytes[first]) % 128
    found.push(Stretch { first, last: first + size - 1, size, is_used: bytes[first] >= 128 })
    first += size
  }

  found
}

fn covering(bytes: Image, at: Int) -> Stretch {
  stretches(bytes).first_where(block => block.first <= at <= block.last) else panic("off the heap")
}

fn hex(number: Int) -> Text { number.hex(2).upper_ascii() }

fn tags(tag: Int, block: Stretch) -> Text {
  "{hex(tag)} at 0x{hex(block.first)} and 0x{hex(block.last)}"
}

pub fn block_list(bytes: Image) -> Text {
  stretches(bytes)
    .map(block => if block.is_used { "[{block.size} used]" } else { "[{block.size} free]" })
    .join("")
}

fn tell_malloc(request: Int, before: Image, after: Image) -> List<Text> {
  needed = (request + 5) / 4 * 4
  padding = if request % 4 == 2 { "already a multiple of 4" } else { "padded to {needed}" }
  size = "With its tags, the block needs {request} + 2 = {request + 2} bytes, {padding}."
  if after == before {
    return [size, "No free block is that large, so nothing changes."]
  }

  var at = 0
  while after[at] == before[at] { at += 1 }
  chosen = covering(before, at)
  placed = covering(after, at)
  rest = covering(after, chosen.last)
  choice = "The first free block that fits is the {chosen.size} bytes at 0x{hex(at)}."
  if rest == placed {
    return [size, choice, "It fits exactly, so it isn't split. Write {tags(needed + 128, placed)}."]
  }

  [
    size,
    choice,
    "Split it. The first {needed} bytes are in use: write {tags(after[at], placed)}.",
    "The other {rest.size} stay free: write {tags(after[rest.first], rest)}.",
  ]
}

fn tell_merge(side: Str, first: Int, boundary: Int, last: Int) -> List<Text> {
  sum = "{boundary - first} + {last + 1 - boundary} = {last + 1 - first}"
  [
    "The {side} block is free, so merge: {sum} bytes.",
    "The tags where they met, at 0x{hex(boundary - 1)} and 0x{hex(boundary)}, become 00.",
  ]
}

fn tell_free(pointer: Int, before: Image, after: Image) -> List<Text> {
  freed = covering(before, pointer)
  merged = covering(after, pointer)
  var lines: List<Text> = [
    "The header at 0x{hex(pointer - 1)} says that the block is {freed.size} bytes.",
    "Mark it as free: write {tags(freed.size, freed)}.",
  ]

  if merged.last > freed.last {
    lines += tell_merge("next", freed.first, freed.last + 1, merged.last)
  } else {
    lines.push("There's no free block just after it.")
  }

  if merged.first < freed.first {
    lines += tell_merge("previous", merged.first, freed.first, merged.last)
  } else {
    lines.push("There's no free block just before it.")
  }

  if merged.size > freed.size {
    lines.push("The merged block ends up with {tags(after[merged.first], merged)}.")
  }

  lines
}

pub fn call(operation: Operation) -> Text {
  match operation {
    :malloc(request) => "malloc({request})"
    :free(pointer) => "free(0x{hex(pointer)})"
  }
}

pub fn sentences(operation: Operation, before: Image, after: Image) -> List<Text> {
  match operation {
    :malloc(request) => tell_malloc(request, before, after)
    :free(pointer) => tell_free(pointer, before, after)
  }
}
