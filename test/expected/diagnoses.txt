no-padding: forgets to pad a block's size
  That first matters at step 2, malloc(3).
    It gives:   [5 used][23 free][8 used][12 free]
    instead of: [8 used][20 free][8 used][12 free]
  Rule 3: add the tags, and then pad up to a multiple of 4.

pad-first: pads the request first, and adds the tags afterward
  That first matters at step 2, malloc(3).
    It gives:   [6 used][22 free][8 used][12 free]
    instead of: [8 used][20 free][8 used][12 free]
  Rule 3: the tags are added first, so that the whole block is padded.

one-tag: counts only one of a block's two tags in its size
  That first matters at step 2, malloc(3).
    It gives:   [4 used][24 free][8 used][12 free]
    instead of: [8 used][20 free][8 used][12 free]
  Rule 3: a block's size includes both its header and its footer.

no-tags: counts neither of a block's tags in its size
  That first matters at step 2, malloc(3).
    It gives:   [4 used][24 free][8 used][12 free]
    instead of: [8 used][20 free][8 used][12 free]
  Rule 3: a block's size includes both its header and its footer.

best-fit: takes the smallest free block that fits, not the first
  That first matters at step 2, malloc(3).
    It gives:   [28 free][8 used][8 used][4 free]
    instead of: [8 used][20 free][8 used][12 free]
  Rule 4: stop at the first free block that's large enough.

no-split: hands out a whole free block without splitting it
  That first matters at step 2, malloc(3).
    It gives:   [28 used][8 used][12 free]
    instead of: [8 used][20 free][8 used][12 free]
  Rule 5: the bytes that are left over become a free block of their own.

no-merge-next: skips the merge with the next block
  That first matters at step 1, free(0x0D).
    It gives:   [24 free][4 free][8 used][12 free]
    instead of: [28 free][8 used][12 free]
  Rule 7: the header just after a block says whether the next one is free.

no-merge-previous: skips the merge with the previous block
  That first matters at step 1, free(0x0D).
    It gives:   [12 free][16 free][8 used][12 free]
    instead of: [28 free][8 used][12 free]
  Rule 7: the footer just before a block says if the previous one is free.

no-merge: never merges free blocks
  That first matters at step 1, free(0x0D).
    It gives:   [12 free][12 free][4 free][8 used][12 free]
    instead of: [28 free][8 used][12 free]
  Rule 7: free looks at both neighbors, and merges with any that are free.

stale-tags: leaves the old tags inside a merged block
  That first matters at step 1, free(0x0D).
  Rule 8: the two tags where merged blocks met become 00.
