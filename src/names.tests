import ./model
import ./samples { Recipe, set_of }

expect parse("no-merge") == set_of([:no_merge])
expect parse("no_merge") == set_of([:no_merge])
expect parse("stale-tags+no-padding") == set_of([:no_padding, :stale_tags])

test "a name with an unknown or empty part is refused" {
  name = each("", "+", "no-merge+", "+no-merge", "no-merge++best-fit", "best-fit+worst-fit")
  expect parse(name) fails :unknown_part
  expect parse(each("no-merge + best-fit", "no-merge,best-fit", "NO-MERGE")) fails :unknown_part
}

test "a refusal names the mistakes at fault, wherever they are in the name" {
  expect parse("best-fit+no-split+best-fit") fails :repeated(:best_fit)
  expect parse("no-tags+best-fit+one-tag") fails :incompatible(:no_tags, :one_tag)
  expect parse("no-merge+no-tags+no-merge-next") fails :incompatible(:no_merge, :no_merge_next)
  expect parse("stale-tags+best-fit+no-merge") fails :hiding(:no_merge, :stale_tags)
  expect parse("no-split+best-fit+no-padding") fails :hiding(:no_split, :no_padding)
}

test "just the combinations without a hidden mistake are accepted, in either order" {
  var accepted = 0
  for bits in 1..1024 {
    listed = Mistake.all.filter(mistake => (bits >> Int(mistake)) % 2 == 1)
    is_allowed = model.by_count[listed.size].has(listed)
      and not (listed.has(:no_merge) and listed.has(:stale_tags))
      and not (listed.has(:no_split) and listed.has(:no_padding))
    for name in [model.name(listed), model.name(listed.reversed())] {
      if is_allowed { expect parse(name).members() == listed } else { expect parse(name) fails _ }
    }

    if is_allowed { accepted += 1 }
  }

  expect accepted == 10 + 115
}

test "a mistake that's refused as hidden never changes a byte" (
  recipe: Recipe,
  others: MistakeSet,
  way: mistakes.Way,
) {
  exercise = recipe.exercise()
  for (hider, hidden) in hiding_pairs {
    both = others.plus(hider).plus(hidden)
    expect exercise.answer(both, way) == exercise.answer(both.without(hidden), way)
  }
}
