// Reads the name of a mistake or a combination, as it's typed after --test.
import ./mistakes { Mistake, MistakeSet, no_mistakes }

pub type BadName =
  | unknown_part
  | repeated(Mistake)
  | incompatible(Mistake, Mistake)
  | hiding(hider: Mistake, hidden: Mistake)

pub fn BadName.message(self) -> Text {
  match self {
    :unknown_part => {
      known = Mistake.all.map(mistake => mistake.label()).join(", ")
      "--test has to be one of {known}, or several of them joined by +"
    }
    :repeated(mistake) => "{mistake.label()} is repeated in one name"
    :incompatible(one, other) => "{one.label()} and {other.label()} can't be in one combination"
    :hiding(hider, hidden) =>
      "{hider.label()} always hides {hidden.label()}, so no exercise tests them together"
  }
}

// With the first of a pair, the second never changes a byte. There are no tags to clear without a
// merge, and every block stays padded without a split.
const hiding_pairs: [(Mistake, Mistake)] = [(:no_merge, :stale_tags), (:no_split, :no_padding)]

fn combine(parts: [Mistake]) -> MistakeSet {
  claim if succeeds {
    every mistake: Mistake { result.has(mistake) == parts.has(mistake) }
  }

  var made = no_mistakes
  for mistake in parts {
    if made.has(mistake) { fail BadName.repeated(mistake) }
    clash = Mistake.all.first_where(earlier => made.has(earlier) and earlier.clashes_with(mistake))
    if clash is some(earlier) { fail BadName.incompatible(earlier, mistake) }
    made = made.plus(mistake)
  }

  for (hider, hidden) in hiding_pairs {
    if made.has(hider) and made.has(hidden) { fail BadName.hiding(hider, hidden) }
  }

  made
}

pub fn parse(name: Str) -> MistakeSet {
  combine(
    name.split('+')
      .map(part => Mistake.from_name(part.replace("-", "_")) else fail BadName.unknown_part)
  )
}
