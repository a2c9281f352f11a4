// The page that a student is given. It doesn't say which mistakes the exercise tests.
import ./allocator { Operation, smallest_split }
import ./codes
import ./dump
import ./exercise { Exercise }
import ./heap { alignment, heap_size }

// How three of the lines begin. A sheet that's handed back is read by these, so a change to one
// would spoil the sheets that were handed out.
pub const title = "HEAP EXERCISE"
pub const question = "Which bytes end up different?"
pub const closing = "To have it marked"

// It's also compared with the whole of these two lines, so their wording has to stay too.
pub const question_line = "{question} Fill in their new values, and leave the rest."
pub fn closing_line(code: Str) -> Text { "{closing}, type those rows into: heapquiz check {code}" }

// These have to settle every byte of the answer, and to say just what allocator.stet does.
fn rules() -> Text {
  """
    1. The heap is {heap_size} bytes of blocks, laid end to end from address 0x00.
    2. A block's first byte (its header) and its last byte (its footer) hold the
       same tag: the size of the whole block, plus 0x80 if it's in use. So a block
       of 20 bytes has the tag 14 if it's free, and 94 if it's in use.
    3. malloc(n) needs a block of n bytes plus a header and a footer, with that
       total padded up to a multiple of {alignment} if it isn't one already.
    4. It takes the free block with the lowest address that's at least that large.
       If there's none, nothing changes.
    5. If {smallest_split} bytes or more would be left over, it splits that block: the bytes it
       needs come first and are in use, and the rest become a free block. Both get
       their own tags. Otherwise the whole block becomes in use.
    6. free(p) marks a block as free, in both tags. p is the address just after
       that block's header.
    7. Then it merges the block with the next one if that's free, and then with
       the previous one if that's free. The heap doesn't wrap around.
    8. A merge makes one free block out of all the bytes of both. It gets new tags
       at its ends, and the two tags where the blocks met become 00.
    9. No other byte ever changes.
    """
}

pub fn call_text(operation: Operation) -> Text {
  match operation {
    :malloc(request) => "malloc({request})"
    :free(pointer) => "free({dump.address(pointer)})"
  }
}

pub fn page(exercise: Exercise) -> Text {
  code = codes.encode(exercise)
  calls = exercise.operations.map(operation => "    {call_text(operation)}").join("\n")
  """
    {title} {code}

    Bytes and addresses are in hex. Sizes, and the n in malloc(n), are in decimal.

    {rules()}

    The heap starts like this:

    {dump.rows(exercise.start.bytes)}

    These calls are made, in this order:

    {calls}

    {question_line}

    {dump.blank_rows()}

    {closing_line(code)}
    """
}
