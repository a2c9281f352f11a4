import server/scenarios
import ./model
import ./samples { Recipe, example_code, set_of }
import ./tool { expect_refused, with_tool }

expect parse("no-merge") == set_of([:no_merge])
expect parse("no_merge") == set_of([:no_merge])
expect parse("stale-tags+no-padding") == set_of([:no_padding, :stale_tags])

test "a name with an unknown or empty part is refused" {
  name = each("", "+", "no-merge+", "+no-merge", "no-merge++best-fit", "best-fit+worst-fit")
  expect parse(name) fails :unknown_part
  expect parse(each("no-merge + best-fit", "no-merge,best-fit", "NO-MERGE")) fails :unknown_part
}

test "a refusal names the mistakes at fault, wherever they are in the name" {
  expect parse("best-fit+no-split+best-fit") fails :repeated(:best_fit)
  expect parse("no-tags+best-fit+one-tag") fails :incompatible(:no_tags, :one_tag)
  expect parse("no-merge+no-tags+no-merge-next") fails :incompatible(:no_merge, :no_merge_next)
  expect parse("stale-tags+best-fit+no-merge") fails :hiding(:no_merge, :stale_tags)
  expect parse("no-split+best-fit+no-padding") fails :hiding(:no_split, :no_padding)
}

test "just the combinations without a hidden mistake are accepted, in either order" {
  var accepted = 0
  for bits in 1..1024 {
    listed = Mistake.all.filter(mistake => (bits >> Int(mistake)) % 2 == 1)
    is_allowed = model.by_count[listed.size].has(listed)
      and not (listed.has(:no_merge) and listed.has(:stale_tags))
      and not (listed.has(:no_split) and listed.has(:no_padding))
    for name in [model.name(listed), model.name(listed.reversed())] {
      if is_allowed { expect parse(name).members() == listed } else { expect parse(name) fails _ }
    }

    if is_allowed { accepted += 1 }
  }

  expect accepted == 10 + 115
}

test "a mistake that's refused as hidden never changes a byte" (
  recipe: Recipe,
  others: MistakeSet,
  way: mistakes.Way,
) {
  exercise = recipe.exercise()
  for (hider, hidden) in hiding_pairs {
    both = others.plus(hider).plus(hidden)
    expect exercise.answer(both, way) == exercise.answer(both.without(hidden), way)
  }
}

const unknown_name = "--test has to be one of no-padding, pad-first, one-tag, no-tags, best-fit, "
  + "no-split, no-merge-next, no-merge-previous, no-merge, stale-tags, "
  + "or several of them joined by +"

test "a mistake that isn't known is refused, and no sheet is printed" with scenarios {
  with_tool(() => expect_refused("new -t no-merge -t worst-fit", unknown_name))
}

test "a name that can't be tested is refused, with the reason" with scenarios {
  command = each("new", "key {example_code}")
  (name, message) = each(
    ("no-merge+", unknown_name),
    ("best-fit+best-fit", "best-fit is repeated in one name"),
    (
      "no-merge-next+no-merge-previous",
      "no-merge-next and no-merge-previous can't be in one combination",
    ),
    (
      "no-split+best-fit+no-padding",
      "no-split always hides no-padding, so no exercise tests them together",
    ),
  )
  with_tool(() => expect_refused("{command} -t no-split -t {name}", message))
}
