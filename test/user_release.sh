#!/bin/sh
# Adds the package to a new program and releases that, to check the release rule in rankdiff.stet.
# The program's `must terminate` also has each of the package's loops proved to end.
set -eu

package=$(pwd)
folder=$(mktemp -d)
trap 'rm -rf "$folder"' EXIT
cd "$folder"
cp "$package/package.stet" .
mkdir src
cat > src/main.stet <<'END'
must only panic explicitly
must terminate

import local/rankdiff

data Sku { shop: Text, number: u8 }

fn noisy_key(n: Int) -> (Int, Char) {
  Log.line("key of {n}")
  (n, 'a')
}

fn main() {
  lines = rankdiff.compare("a\nb".lines(), "b\nc\na".lines(), line => line)
  skus = rankdiff.compare_with_ties(
    [1, 2], [2, 3], n => Sku { shop: "{n}", number: 1 }, n => (F32(n), "{n}")
  )

  tuples = rankdiff.compare_with_ties([1, 2], [2, 3], noisy_key, n => F64(n))
  Console.print("{lines.moved().size} {skus.displaced().size} {tuples.mean_overlap()}")

  // The second number of a score breaks ties in the first.
  hits = [("rye", [0.9, 0.2]), ("pita", [0.9, 0.1]), ("naan", [0.9, 0.1])]
  criteria = rankdiff.compare_with_ties(hits, hits, hit => hit.0, hit => hit.1)
  Console.print("{criteria.shared.map(item => item.new_rank)} {criteria.pairs.kendall_tau() else 0.0}")

  jumps = lines.jumps()
  Console.print("{jumps.jumpers.map(jumper => jumper.item.key)} {skus.jumps().held.size}")

  near = rankdiff.compare_with_gaps([1, 2], [2, 1], noisy_key, n => F64(n), 1.0, 0.5)
  narrow = rankdiff.compare_with_gaps([1, 2], [2, 1], n => "{n}", n => F32(n), 0.5, 1.0)
  Console.print("{near.pairs.tied_in_old_only} {narrow.pairs.tied_in_new_only}")
}
END

stet add "$package" local/rankdiff > added.txt 2>&1 || { cat added.txt; exit 1; }
if grep -i 'unproved\|not proved' added.txt; then exit 1; fi
stet release
out/main > printed.txt
diff - printed.txt <<'END'
2 1 0.25
[1, 2, 2] 1
["b"] 1
1 1
END
