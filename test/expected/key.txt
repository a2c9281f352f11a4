ANSWER KEY R450-34Q2-3GC

WORKED SOLUTION

Start at 0x00, and step from each header to the next by its size:

    [12 free][12 used][4 free][8 used][12 free]

Step 1: free(0x0D)
  The header at 0x0C says that the block is 12 bytes.
  Mark it as free: write 0C at 0x0C and 0x17.
  The next block is free, so merge: 12 + 4 = 16 bytes.
  The tags where they met, at 0x17 and 0x18, become 00.
  The previous block is free, so merge: 12 + 16 = 28 bytes.
  The tags where they met, at 0x0B and 0x0C, become 00.
  The merged block ends up with 1C at 0x00 and 0x1B.

    [28 free][8 used][12 free]

         +0 +1 +2 +3  +4 +5 +6 +7  +8 +9 +A +B  +C +D +E +F
    00:  1C 00 00 00  00 00 00 00  00 00 00 00  00 00 00 00
         ^^                                 ^^  ^^
    10:  00 00 00 00  00 00 00 00  00 00 00 1C  88 00 00 00
                               ^^  ^^       ^^
    20:  00 00 00 88  0C 00 00 00  00 00 00 00  00 00 00 0C

Step 2: malloc(3)
  With its tags, the block needs 3 + 2 = 5 bytes, padded to 8.
  The first free block that fits is the 28 bytes at 0x00.
  Split it. The first 8 bytes are in use: write 88 at 0x00 and 0x07.
  The other 20 stay free: write 14 at 0x08 and 0x1B.

    [8 used][20 free][8 used][12 free]

         +0 +1 +2 +3  +4 +5 +6 +7  +8 +9 +A +B  +C +D +E +F
    00:  88 00 00 00  00 00 00 88  14 00 00 00  00 00 00 00
         ^^                    ^^  ^^
    10:  00 00 00 00  00 00 00 00  00 00 00 14  88 00 00 00
                                            ^^
    20:  00 00 00 88  0C 00 00 00  00 00 00 00  00 00 00 0C

Step 3: malloc(4)
  With its tags, the block needs 4 + 2 = 6 bytes, padded to 8.
  The first free block that fits is the 20 bytes at 0x08.
  Split it. The first 8 bytes are in use: write 88 at 0x08 and 0x0F.
  The other 12 stay free: write 0C at 0x10 and 0x1B.

    [8 used][8 used][12 free][8 used][12 free]

         +0 +1 +2 +3  +4 +5 +6 +7  +8 +9 +A +B  +C +D +E +F
    00:  88 00 00 00  00 00 00 88  88 00 00 00  00 00 00 88
                                   ^^                    ^^
    10:  0C 00 00 00  00 00 00 00  00 00 00 0C  88 00 00 00
         ^^                                 ^^
    20:  00 00 00 88  0C 00 00 00  00 00 00 00  00 00 00 0C

So these bytes end up different:

         +0 +1 +2 +3  +4 +5 +6 +7  +8 +9 +A +B  +C +D +E +F
    00:  88 __ __ __  __ __ __ 88  88 __ __ 00  00 __ __ 88
    10:  0C __ __ __  __ __ __ 00  00 __ __ 0C  __ __ __ __
    20:  __ __ __ __  __ __ __ __  __ __ __ __  __ __ __ __

MISTAKES TESTED

no-padding: forgets to pad a block's size

         +0 +1 +2 +3  +4 +5 +6 +7  +8 +9 +A +B  +C +D +E +F
    00:  85 __ __ __  85 86 __ __  __ __ 86 11  00 __ __ __
    10:  __ __ __ __  __ __ __ 00  00 __ __ 11  __ __ __ __
    20:  __ __ __ __  __ __ __ __  __ __ __ __  __ __ __ __

pad-first: pads the request first, and adds the tags afterward

         +0 +1 +2 +3  +4 +5 +6 +7  +8 +9 +A +B  +C +D +E +F
    00:  86 __ __ __  __ 86 86 __  __ __ __ 86  10 __ __ __
    10:  __ __ __ __  __ __ __ 00  00 __ __ 10  __ __ __ __
    20:  __ __ __ __  __ __ __ __  __ __ __ __  __ __ __ __

one-tag: counts only one of a block's two tags in its size

         +0 +1 +2 +3  +4 +5 +6 +7  +8 +9 +A +B  +C +D +E +F
    00:  84 __ __ 84  88 __ __ __  __ __ __ 88  10 __ __ __
    10:  __ __ __ __  __ __ __ 00  00 __ __ 10  __ __ __ __
    20:  __ __ __ __  __ __ __ __  __ __ __ __  __ __ __ __

no-tags: counts neither of a block's tags in its size

         +0 +1 +2 +3  +4 +5 +6 +7  +8 +9 +A +B  +C +D +E +F
    00:  84 __ __ 84  84 __ __ 84  14 __ __ 00  00 __ __ __
    10:  __ __ __ __  __ __ __ 00  00 __ __ 14  __ __ __ __
    20:  __ __ __ __  __ __ __ __  __ __ __ __  __ __ __ __

best-fit: takes the smallest free block that fits, not the first

         +0 +1 +2 +3  +4 +5 +6 +7  +8 +9 +A +B  +C +D +E +F
    00:  88 __ __ __  __ __ __ 88  14 __ __ 00  00 __ __ __
    10:  __ __ __ __  __ __ __ 00  00 __ __ 14  __ __ __ __
    20:  __ __ __ __  88 __ __ __  __ __ __ 88  04 __ __ 04

no-split: hands out a whole free block without splitting it

         +0 +1 +2 +3  +4 +5 +6 +7  +8 +9 +A +B  +C +D +E +F
    00:  9C __ __ __  __ __ __ __  __ __ __ 00  00 __ __ __
    10:  __ __ __ __  __ __ __ 00  00 __ __ 9C  __ __ __ __
    20:  __ __ __ __  8C __ __ __  __ __ __ __  __ __ __ 8C

no-merge-next: skips the merge with the next block

         +0 +1 +2 +3  +4 +5 +6 +7  +8 +9 +A +B  +C +D +E +F
    00:  88 __ __ __  __ __ __ 88  88 __ __ 00  00 __ __ 88
    10:  08 __ __ __  __ __ __ 08  __ __ __ __  __ __ __ __
    20:  __ __ __ __  __ __ __ __  __ __ __ __  __ __ __ __

no-merge-previous: skips the merge with the previous block

         +0 +1 +2 +3  +4 +5 +6 +7  +8 +9 +A +B  +C +D +E +F
    00:  88 __ __ __  __ __ __ 88  04 __ __ 04  88 __ __ __
    10:  __ __ __ 88  08 __ __ 00  00 __ __ 08  __ __ __ __
    20:  __ __ __ __  __ __ __ __  __ __ __ __  __ __ __ __

no-merge: never merges free blocks

         +0 +1 +2 +3  +4 +5 +6 +7  +8 +9 +A +B  +C +D +E +F
    00:  88 __ __ __  __ __ __ 88  04 __ __ 04  88 __ __ __
    10:  __ __ __ 88  04 __ __ 04  __ __ __ __  __ __ __ __
    20:  __ __ __ __  __ __ __ __  __ __ __ __  __ __ __ __

stale-tags: leaves the old tags inside a merged block

         +0 +1 +2 +3  +4 +5 +6 +7  +8 +9 +A +B  +C +D +E +F
    00:  88 __ __ __  __ __ __ 88  88 __ __ __  10 __ __ 88
    10:  0C __ __ __  __ __ __ 0C  __ __ __ 0C  __ __ __ __
    20:  __ __ __ __  __ __ __ __  __ __ __ __  __ __ __ __

Or, if three blocks are merged in one go:

         +0 +1 +2 +3  +4 +5 +6 +7  +8 +9 +A +B  +C +D +E +F
    00:  88 __ __ __  __ __ __ 88  88 __ __ __  0C __ __ 88
    10:  0C __ __ __  __ __ __ 0C  __ __ __ 0C  __ __ __ __
    20:  __ __ __ __  __ __ __ __  __ __ __ __  __ __ __ __
