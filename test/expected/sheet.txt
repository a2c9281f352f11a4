HEAP EXERCISE R450-34Q2-3GC

Bytes and addresses are in hex. Sizes, and the n in malloc(n), are in decimal.

1. The heap is 48 bytes of blocks, laid end to end from address 0x00.
2. A block's first byte (its header) and its last byte (its footer) hold the
   same tag: the size of the whole block, plus 0x80 if it's in use. So a block
   of 20 bytes has the tag 14 if it's free, and 94 if it's in use.
3. malloc(n) needs a block of n bytes plus a header and a footer, with that
   total padded up to a multiple of 4 if it isn't one already.
4. It takes the free block with the lowest address that's at least that large.
   If there's none, nothing changes.
5. If 4 bytes or more would be left over, it splits that block: the bytes it
   needs come first and are in use, and the rest become a free block. Both get
   their own tags. Otherwise the whole block becomes in use.
6. free(p) marks a block as free, in both tags. p is the address just after
   that block's header.
7. Then it merges the block with the next one if that's free, and then with
   the previous one if that's free. The heap doesn't wrap around.
8. A merge makes one free block out of all the bytes of both. It gets new tags
   at its ends, and the two tags where the blocks met become 00.
9. No other byte ever changes.

The heap starts like this:

         +0 +1 +2 +3  +4 +5 +6 +7  +8 +9 +A +B  +C +D +E +F
    00:  0C 00 00 00  00 00 00 00  00 00 00 0C  8C 00 00 00
    10:  00 00 00 00  00 00 00 8C  04 00 00 04  88 00 00 00
    20:  00 00 00 88  0C 00 00 00  00 00 00 00  00 00 00 0C

These calls are made, in this order:

    free(0x0D)
    malloc(3)
    malloc(4)

Which bytes end up different? Fill in their new values, and leave the rest.

         +0 +1 +2 +3  +4 +5 +6 +7  +8 +9 +A +B  +C +D +E +F
    00:  __ __ __ __  __ __ __ __  __ __ __ __  __ __ __ __
    10:  __ __ __ __  __ __ __ __  __ __ __ __  __ __ __ __
    20:  __ __ __ __  __ __ __ __  __ __ __ __  __ __ __ __

To have it marked, type those rows into: heapquiz check R450-34Q2-3GC
