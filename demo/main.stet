// Shows how a search's results shifted when its formula changed. These calls are also what has
// the package proved for Text keys and F64 scores, as README.md says that it is.

import rankdiff { Comparison }

data Hit { page: Text, score: F64 }

const old_hits: List<Hit> = [
  Hit { page: "sourdough", score: 9.1 },
  Hit { page: "baguette", score: 8.4 },
  Hit { page: "focaccia", score: 7.0 },
  Hit { page: "brioche", score: 6.2 },
  Hit { page: "bagel", score: 6.2 },
  Hit { page: "crumpet", score: 4.0 },
  Hit { page: "pita", score: 3.5 },
]

const new_hits: List<Hit> = [
  Hit { page: "ciabatta", score: 0.97 },
  Hit { page: "sourdough", score: 0.93 },
  Hit { page: "baguette", score: 0.88 },
  Hit { page: "bagel", score: 0.71 },
  Hit { page: "focaccia", score: 0.64 },
  Hit { page: "brioche", score: 0.52 },
  Hit { page: "pita", score: 0.3 },
]

fn print_items(change: Comparison<Text>) {
  for item in change.entrants { Console.print("entered    {item.key} at {item.rank}") }
  for item in change.dropouts { Console.print("dropped    {item.key} from {item.rank}") }
  for item in change.moved() {
    direction = if item.movement() > 0 { "up" } else { "down" }
    Console.print(
      "moved      {item.key} {direction} {item.movement().abs()} among the shared pages"
    )
  }

  for item in change.displaced() {
    Console.print("displaced  {item.key} from {item.old_rank} to {item.new_rank}")
  }

  for cut in change.cuts {
    Console.print("cut        below {change.shared[cut - 1].key}")
  }
}

fn print_jumps(change: Comparison<Text>) {
  jumps = change.jumps()
  for jumper in jumps.jumpers {
    direction = if jumper.length > 0 { "up" } else { "down" }
    doubt = if jumper.is_certain { "" } else { ", or others jumped instead" }
    pages = jumper.length.abs().with_noun("held page", "held pages")
    Console.print("jumped     {jumper.item.key} {direction} past {pages}{doubt}")
  }

  for held in jumps.held {
    passes = "{held.passed_by_climbers} climbing and {held.passed_by_fallers} falling"
    Console.print("held       {held.item.key}, passed by {passes}")
  }
}

fn print_measures(change: Comparison<Text>) {
  pairs = change.pairs
  Console.print("pairs      {pairs.agreeing} kept, {pairs.reversed} reversed, {pairs.tied()} tied")
  if pairs.kendall_tau() is some(tau) { Console.print("tau        {tau.to_fixed(2)}") }
  Console.print("overlaps   {change.overlaps.map(top => top.fraction().to_fixed(2)).join(" ")}")
  Console.print("mean       {change.mean_overlap().to_fixed(2)}")
  Console.print("top-heavy  {change.mean_overlap(decay: 0.5).to_fixed(2)}")
}

fn main() {
  change = rankdiff.compare_with_ties(old_hits, new_hits, hit => hit.page, hit => hit.score)
  print_items(change)
  print_jumps(change)
  print_measures(change)
}
