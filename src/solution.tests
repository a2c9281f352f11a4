import ./samples { Recipe, sample }

test "the working ends at the answer" (recipe: Recipe, mistake: Mistake?) {
  exercise = recipe.exercise()
  expect exercise.steps(mistake).last()?.after.bytes == exercise.answer(mistake)
}

test "it explains an exact fit, a malloc with no room, and a free with no merge" {
  text = worked(sample("f8 u40", [:malloc(6), :malloc(1), :free(9)]))
  expect text.split_text("\n\n").filter(paragraph => paragraph.starts_with("Step")).join("\n")
    == """
      Step 1: malloc(6)
        With its tags, the block needs 6 + 2 = 8 bytes, already a multiple of 4.
        The first free block that fits is the 8 bytes at 0x00.
        It fits exactly, so it isn't split. Write 88 at 0x00 and 0x07.
      Step 2: malloc(1)
        With its tags, the block needs 1 + 2 = 3 bytes, padded to 4.
        No free block is that large, so nothing changes.
      Step 3: free(0x09)
        The header at 0x08 says that the block is 40 bytes.
        Mark it as free: write 28 at 0x08 and 0x2F.
        There's no free block just after it.
        There's no free block just before it.
      """
}

test "the key claims only the mistakes that have an answer of their own" {
  text = key(sample("u8 f40", [:free(1)]))
  expect Mistake.all.filter(mistake => text.contains("\n{mistake.label()}:")) == [:stale_tags]
}
