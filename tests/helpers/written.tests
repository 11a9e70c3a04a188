// Compares lists that a test writes out by hand, and puts the results in short forms.

import rankdiff { Comparison, Gap }

// Compares two lists of words, such as "a b c".
pub fn compare_words(old_words: Str, new_words: Str) -> Comparison<Text> {
  rankdiff.compare(old_words.words().list(), new_words.words().list(), word => Text(word))
}

// Compares two lists in which each letter is an item, and those of one word tie, as in "a bc d".
pub fn compare_tiers(old_tiers: Str, new_tiers: Str) -> Comparison<Char> {
  rankdiff.compare_with_ties(letters(old_tiers), letters(new_tiers), item => item.0, item => item.1)
}

fn letters(tiers: Str) -> List<(Char, Int)> {
  var items = List<(Char, Int)>()
  for tier, word in tiers.words().list() {
    for letter in word.chars { items.push((letter, tier)) }
  }

  items
}

// Compares two lists such as "a inf, b 9.5", in which each letter is an item. The scores are Ss.
pub fn compare_scored<S: Float + Number>(
  old_list: Str,
  new_list: Str,
  old_gap: Gap,
  new_gap: Gap,
) -> Comparison<Char> {
  rankdiff.compare_with_gaps(
    scored(old_list),
    scored(new_list),
    item => item.0,
    item => S(item.1),
    old_gap,
    new_gap,
  )
}

pub fn scored(list: Str) -> List<(Char, F64)> {
  list.split(',').map(entry => {
    [name, text] = entry.words().list() else panic("an entry is a letter and a score")
    score = text.to_float() else text.to_inf_or_nan() else panic("a score is a number")
    (name.char_list()[0], score)
  })
}

// Returns the ranks that a new list with these scores gets.
pub fn ranks_of(scores: [F64]) -> List<Size> {
  indexes = List.filled_by(scores.size, index => index)
  change = rankdiff.compare_with_ties(indexes[..0], indexes, index => index, index => scores[index])
  change.entrants.map(item => item.rank)
}

pub fn ranks_with_gap<S: Float + Number>(scores: [S], gap: Gap) -> List<Size> {
  indexes = List.filled_by(scores.size, index => index)
  change = rankdiff.compare_with_gaps(indexes, indexes, at => at, at => scores[at], gap, gap)
  change.shared.map(item => item.new_rank)
}

// Returns the ranks down the old list and down the new, of the shared items.
pub fn both_ranks(change: Comparison<Char>) -> (List<Size>, List<Size>) {
  (
    change.shared.sorted_by(item => item.old_index).map(item => item.old_rank),
    change.shared.map(item => item.new_rank),
  )
}

pub fn movements(change: Comparison<Char>) -> List<(Char, Int)> {
  change.moved().map(item => (item.key, item.movement()))
}

// Writes each jumper as "a +2", with a question mark if it isn't certain, and then each held item
// as "b 1/0", with the jumpers that passed it climbing and falling.
pub fn jumps_text(change: Comparison<Char>) -> Text {
  jumps = change.jumps()
  jumpers = jumps.jumpers.map(jumper => {
    sign = if jumper.length > 0 { "+" } else { "" }
    "{jumper.item.key} {sign}{jumper.length}{if jumper.is_certain { "" } else { "?" }}"
  })

  held = jumps.held.map(one => "{one.item.key} {one.passed_by_climbers}/{one.passed_by_fallers}")
  "{jumpers.join(", ")} | {held.join(", ")}"
}
