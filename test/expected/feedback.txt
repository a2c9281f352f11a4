HEAP EXERCISE R450-34Q2-3GC

Not right yet. This is your heap, with ^^ under each wrong byte:

         +0 +1 +2 +3  +4 +5 +6 +7  +8 +9 +A +B  +C +D +E +F
    00:  88 00 00 00  00 00 00 88  88 00 00 00  00 00 00 88
    10:  08 00 00 00  00 00 00 08  04 00 00 04  88 00 00 00
         ^^                    ^^  ^^       ^^
    20:  00 00 00 88  0C 00 00 00  00 00 00 00  00 00 00 0C

Diagnosis: an allocator with this mistake gives exactly your bytes.

no-merge-next: skips the merge with the next block
  That first matters at step 1, free(0x0D).
    It gives:   [24 free][4 free][8 used][12 free]
    instead of: [28 free][8 used][12 free]
  Rule 7: the header just after a block says whether the next one is free.

WORKED SOLUTION

Start at 0x00, and step from each header to the next by its size:

    [12 free][12 used][4 free][8 used][12 free]

Step 1: free(0x0D)
  The header at 0x0C says that the block is 12 bytes.
  Mark it as free: write 0C at 0x0C and 0x17.
  The next block is free, so merge: 12 + 4 = 16 bytes.
  The tags where they met, at 0x17 and 0x18, become 00.
  The previous block is free, so merge: 12 + 16 = 28 bytes.
  The tags where they met, at 0x0B and 0x0C, become 00.
  The merged block ends up with 1C at 0x00 and 0x1B.

    [28 free][8 used][12 free]

         +0 +1 +2 +3  +4 +5 +6 +7  +8 +9 +A +B  +C +D +E +F
    00:  1C 00 00 00  00 00 00 00  00 00 00 00  00 00 00 00
         ^^                                 ^^  ^^
    10:  00 00 00 00  00 00 00 00  00 00 00 1C  88 00 00 00
                               ^^  ^^       ^^
    20:  00 00 00 88  0C 00 00 00  00 00 00 00  00 00 00 0C

Step 2: malloc(3)
  With its tags, the block needs 3 + 2 = 5 bytes, padded to 8.
  The first free block that fits is the 28 bytes at 0x00.
  Split it. The first 8 bytes are in use: write 88 at 0x00 and 0x07.
  The other 20 stay free: write 14 at 0x08 and 0x1B.

    [8 used][20 free][8 used][12 free]

         +0 +1 +2 +3  +4 +5 +6 +7  +8 +9 +A +B  +C +D +E +F
    00:  88 00 00 00  00 00 00 88  14 00 00 00  00 00 00 00
         ^^                    ^^  ^^
    10:  00 00 00 00  00 00 00 00  00 00 00 14  88 00 00 00
                                            ^^
    20:  00 00 00 88  0C 00 00 00  00 00 00 00  00 00 00 0C

Step 3: malloc(4)
  With its tags, the block needs 4 + 2 = 6 bytes, padded to 8.
  The first free block that fits is the 20 bytes at 0x08.
  Split it. The first 8 bytes are in use: write 88 at 0x08 and 0x0F.
  The other 12 stay free: write 0C at 0x10 and 0x1B.

    [8 used][8 used][12 free][8 used][12 free]

         +0 +1 +2 +3  +4 +5 +6 +7  +8 +9 +A +B  +C +D +E +F
    00:  88 00 00 00  00 00 00 88  88 00 00 00  00 00 00 88
                                   ^^                    ^^
    10:  0C 00 00 00  00 00 00 00  00 00 00 0C  88 00 00 00
         ^^                                 ^^
    20:  00 00 00 88  0C 00 00 00  00 00 00 00  00 00 00 0C

So these bytes end up different:

         +0 +1 +2 +3  +4 +5 +6 +7  +8 +9 +A +B  +C +D +E +F
    00:  88 __ __ __  __ __ __ 88  88 __ __ 00  00 __ __ 88
    10:  0C __ __ __  __ __ __ 00  00 __ __ 0C  __ __ __ __
    20:  __ __ __ __  __ __ __ __  __ __ __ __  __ __ __ __
