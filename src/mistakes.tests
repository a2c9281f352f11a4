import ./model
import ./samples { set_of }

test "the sets of each size are the model's, in the same order" {
  for size, expected in model.by_count {
    sets = if size <= max_mistakes { sets_of_size(size) } else { [] }
    expect sets.map(set => set.members()) == expected
  }
}

expect model.by_count.map(sets => sets.size) == [1, 10, 36, 58, 43, 12, 0, 0, 0, 0, 0]

test "a name has its mistakes in the order of their list" {
  expect set_of([:stale_tags, :no_padding]).label() == "no-padding+stale-tags"
  expect set_of([:no_merge_next]).label() == "no-merge-next"
}

test "a list goes by fewest mistakes, and then by each mistake in turn" {
  sets = [
    set_of([:best_fit, :no_split]),
    set_of([:no_padding, :stale_tags]),
    set_of([:no_padding, :best_fit, :no_merge]),
    set_of([:stale_tags]),
    set_of([:no_padding, :no_merge]),
    set_of([:stale_tags, :no_padding]),
  ]
  expect in_list_order(sets).map(set => set.label()) == [
    "stale-tags",
    "no-padding+no-merge",
    "no-padding+stale-tags",
    "best-fit+no-split",
    "no-padding+best-fit+no-merge",
  ]
}
