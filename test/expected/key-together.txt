ANSWER KEY R252-16PB-2HM

WORKED SOLUTION

Start at 0x00, and step from each header to the next by its size:

    [8 free][12 used][8 free][4 used][16 free]

Step 1: free(0x09)
  The header at 0x08 says that the block is 12 bytes.
  Mark it as free: write 0C at 0x08 and 0x13.
  The next block is free, so merge: 12 + 8 = 20 bytes.
  The tags where they met, at 0x13 and 0x14, become 00.
  The previous block is free, so merge: 8 + 20 = 28 bytes.
  The tags where they met, at 0x07 and 0x08, become 00.
  The merged block ends up with 1C at 0x00 and 0x1B.

    [28 free][4 used][16 free]

         +0 +1 +2 +3  +4 +5 +6 +7  +8 +9 +A +B  +C +D +E +F
    00:  1C 00 00 00  00 00 00 00  00 00 00 00  00 00 00 00
         ^^                    ^^  ^^
    10:  00 00 00 00  00 00 00 00  00 00 00 1C  84 00 00 84
                  ^^  ^^                    ^^
    20:  10 00 00 00  00 00 00 00  00 00 00 00  00 00 00 10

Step 2: malloc(12)
  With its tags, the block needs 12 + 2 = 14 bytes, padded to 16.
  The first free block that fits is the 28 bytes at 0x00.
  Split it. The first 16 bytes are in use: write 90 at 0x00 and 0x0F.
  The other 12 stay free: write 0C at 0x10 and 0x1B.

    [16 used][12 free][4 used][16 free]

         +0 +1 +2 +3  +4 +5 +6 +7  +8 +9 +A +B  +C +D +E +F
    00:  90 00 00 00  00 00 00 00  00 00 00 00  00 00 00 90
         ^^                                              ^^
    10:  0C 00 00 00  00 00 00 00  00 00 00 0C  84 00 00 84
         ^^                                 ^^
    20:  10 00 00 00  00 00 00 00  00 00 00 00  00 00 00 10

Step 3: malloc(3)
  With its tags, the block needs 3 + 2 = 5 bytes, padded to 8.
  The first free block that fits is the 12 bytes at 0x10.
  Split it. The first 8 bytes are in use: write 88 at 0x10 and 0x17.
  The other 4 stay free: write 04 at 0x18 and 0x1B.

    [16 used][8 used][4 free][4 used][16 free]

         +0 +1 +2 +3  +4 +5 +6 +7  +8 +9 +A +B  +C +D +E +F
    00:  90 00 00 00  00 00 00 00  00 00 00 00  00 00 00 90
    10:  88 00 00 00  00 00 00 88  04 00 00 04  84 00 00 84
         ^^                    ^^  ^^       ^^
    20:  10 00 00 00  00 00 00 00  00 00 00 00  00 00 00 10

So these bytes end up different:

         +0 +1 +2 +3  +4 +5 +6 +7  +8 +9 +A +B  +C +D +E +F
    00:  90 __ __ __  __ __ __ 00  00 __ __ __  __ __ __ 90
    10:  88 __ __ 00  00 __ __ 88  04 __ __ 04  __ __ __ __
    20:  __ __ __ __  __ __ __ __  __ __ __ __  __ __ __ __

MISTAKES TESTED

no-split: hands out a whole free block without splitting it

         +0 +1 +2 +3  +4 +5 +6 +7  +8 +9 +A +B  +C +D +E +F
    00:  9C __ __ __  __ __ __ 00  00 __ __ __  __ __ __ __
    10:  __ __ __ 00  00 __ __ __  __ __ __ 9C  __ __ __ __
    20:  90 __ __ __  __ __ __ __  __ __ __ __  __ __ __ 90

Together: no-padding+best-fit

         +0 +1 +2 +3  +4 +5 +6 +7  +8 +9 +A +B  +C +D +E +F
    00:  85 __ __ __  85 17 __ 00  00 __ __ __  __ __ __ __
    10:  __ __ __ 00  00 __ __ __  __ __ __ 17  __ __ __ __
    20:  90 __ __ __  __ __ __ __  __ __ __ __  __ __ __ 90

Together: no-padding+stale-tags

         +0 +1 +2 +3  +4 +5 +6 +7  +8 +9 +A +B  +C +D +E +F
    00:  8E __ __ __  __ __ __ __  14 __ __ __  __ 8E 85 __
    10:  __ __ 85 09  __ __ __ __  __ __ __ 09  __ __ __ __
    20:  __ __ __ __  __ __ __ __  __ __ __ __  __ __ __ __

Or, if three blocks are merged in one go:

         +0 +1 +2 +3  +4 +5 +6 +7  +8 +9 +A +B  +C +D +E +F
    00:  8E __ __ __  __ __ __ __  0C __ __ __  __ 8E 85 __
    10:  __ __ 85 09  __ __ __ __  __ __ __ 09  __ __ __ __
    20:  __ __ __ __  __ __ __ __  __ __ __ __  __ __ __ __
