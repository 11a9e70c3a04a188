#!/bin/sh
# Releases a program that uses each shape of key and score, to check the release rule in
# rankdiff.stet.
set -eu

package=$(pwd)
folder=$(mktemp -d)
trap 'rm -rf "$folder"' EXIT
cd "$folder"
cp "$package/package.stet" .
mkdir src

# Prints a value in each shape that can be both a key and a score.
shapes_of() {
  printf '%s\n' "$1" "($1, $1)" "[$1, $1]" "List.filled(2, $1)" "List.filled(2, [$1, $1])" \
    "Box.of($1)" "Frozen.of($1)" "Pair { first: $1, second: $1 }"
}

{
  cat <<'END'
import local/rankdiff

data Pair<T> { first: T, second: T }
Pair is Ordered

type Query = word(Text) | all_of(List<Query>)

fn check<K: Key + Copy, S: Ordered>(key: fn(Int) -> K, score: fn(Int) -> S) {
  change = rankdiff.compare_with_ties([0, 1, 2, 3], [1, 0, 3, 4], key, score)
  ranks = change.shared.map(item => (item.old_rank, item.new_rank))
  if ranks != [(1, 1), (1, 1), (3, 3)] { panic("wrong ranks") }
  if change.jumps().held.size != 3 { panic("wrong jumps") }

  near = rankdiff.compare_with_gaps([0, 1, 3], [1, 0, 3], key, n => F64(n / 3 * 9), 1.0, 9.0)
  if near.pairs.tied_in_new_only != 2 { panic("wrong ties with gaps") }
}

fn main() {
END
  { shapes_of 'n / 2'; shapes_of 'F64(n / 2)'; shapes_of '"{n / 2}"'; } |
    sed 's/.*/  check(n => n, n => &)/'
  { shapes_of '"{n}"'; echo '[n].first()'; echo 'Query.all_of([:word("{n}")])'; } |
    sed 's/.*/  check(n => &, n => n \/ 2)/'
  echo '}'
} > src/main.stet

stet add "$package" local/rankdiff
stet release
out/main
