import ./mistakes { Mistake }
import ./samples { layout, set_of }

fn after(start: Str, operation: Operation, made: [Mistake] = [], way: Way = :in_turn) -> Heap {
  var heap = Heap(layout(start))
  _ = apply(edit heap, operation, set_of(made), way)
  heap
}

test "malloc counts both tags, and then pads" {
  expect after("f48", :malloc(2)) == Heap(layout("u4 f44"))
  expect after("f48", :malloc(3)) == Heap(layout("u8 f40"))
  expect after("f48", :malloc(20)) == Heap(layout("u24 f24"))
}

test "malloc splits the first free block that's large enough" {
  expect after("f4 u16 f12 u4 f8 u4", :malloc(6)) == Heap(layout("f4 u16 u8 f4 u4 f8 u4"))
}

test "malloc takes all of an exact fit, and changes nothing if there's no room" {
  expect after("u40 f8", :malloc(6)) == Heap(layout("u40 u8"))
  expect after("u40 f8", :malloc(7)) == Heap(layout("u40 f8"))
}

test "free merges with each free neighbor, and erases the tags between" {
  expect after("u8 u12 u28", :free(9)) == Heap(layout("u8 f12 u28"))
  expect after("u8 u12 f28", :free(9)) == Heap(layout("u8 f40"))
  expect after("f8 u12 u28", :free(9)) == Heap(layout("f20 u28"))
  expect after("f8 u12 f28", :free(9)) == Heap(layout("f48"))
}

test "free doesn't merge around the heap's ends" {
  expect after("u4 u40 f4", :free(1)) == Heap(layout("f4 u40 f4"))
  expect after("f4 u40 u4", :free(45)) == Heap(layout("f4 u40 f4"))
}

test "each mistake about malloc" {
  expect after("f48", :malloc(5), [:no_padding]) == Heap(layout("u7 f41"))
  expect after("f48", :malloc(5), [:pad_first]) == Heap(layout("u10 f38"))
  expect after("f48", :malloc(7), [:one_tag]) == Heap(layout("u8 f40"))
  expect after("f48", :malloc(8), [:one_tag]) == Heap(layout("u12 f36"))
  expect after("f48", :malloc(8), [:no_tags]) == Heap(layout("u8 f40"))
  expect after("f48", :malloc(8), [:no_split]) == Heap(layout("u48"))
  expect after("f24 u4 f8 u4 f8", :malloc(6), [:best_fit]) == Heap(layout("f24 u4 u8 u4 f8"))
}

test "an unpadded block keeps a remainder that's too small to split off" {
  expect after("f8 u40", :malloc(each(3..=5)), [:no_padding]) == Heap(layout("u8 u40"))
}

test "each mistake about free" {
  expect after("f4 u4 f40", :free(5), [:no_merge_next]) == Heap(layout("f8 f40"))
  expect after("f4 u4 f40", :free(5), [:no_merge_previous]) == Heap(layout("f4 f44"))
  expect after("f4 u4 f40", :free(5), [:no_merge]) == Heap(layout("f4 f4 f40"))
  expect after("f4 u4 f40", :free(5), [:stale_tags]).bytes[..9] == [48, 0, 0, 4, 44, 0, 0, 4, 40]
}

test "a merge in one go leaves the freed block's own size in its header" {
  expect after("f4 u4 f40", :free(5), [:stale_tags], :in_one_go).bytes[..9]
    == [48, 0, 0, 4, 4, 0, 0, 4, 40]
}

test "the two ways only differ between two free blocks" {
  blocks = each("u4 u4 u40", "f4 u4 u40", "u4 u4 f40", "f4 u44")
  expect after(blocks, :free(5), [:stale_tags], :in_one_go)
    == after(blocks, :free(5), [:stale_tags])
}

test "mistakes about malloc add up" {
  expect after("f24 u4 f12 u8", :malloc(5), [:no_padding, :best_fit])
    == Heap(layout("f24 u4 u7 f5 u8"))
  expect after("f24 u4 f12 u4 f4", :malloc(4), [:no_tags, :best_fit, :no_split])
    == Heap(layout("f24 u4 f12 u4 u4"))
}

test "a skipped merge stays skipped in both ways of leaving stale tags" {
  way = each(Way.all)
  expect after("f4 u4 f40", :free(5), [:no_merge_next, :stale_tags], way).bytes[..9]
    == [8, 0, 0, 4, 4, 0, 0, 8, 40]
  expect after("f4 u4 f40", :free(5), [:no_merge_previous, :stale_tags], way).bytes[..9]
    == [4, 0, 0, 4, 44, 0, 0, 4, 40]
  expect after("f4 u4 f40", :free(5), [:no_merge, :stale_tags], way) == Heap(layout("f4 f4 f40"))
}
