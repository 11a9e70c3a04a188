// Every item is reported once.

part of proved

// Each row is reported under the right heading, with the index that it has in the caller's list.
pub fn no_row_is_lost(call: Call, old_rows: [Row<Int>], new_rows: [Row<Int>]) -> Comparison<Int> {
  claim succeeds == (call.accepts(old_rows) and call.accepts(new_rows))
  claim if succeeds {
    every index, row in old_rows {
      if has_id(new_rows, row.id) {
        any item in result.shared { item.key == row.id and item.old_index == index }
      } else {
        any item in result.dropouts { item.key == row.id and item.index == index }
      }
    }
  }

  claim if succeeds {
    every index, row in new_rows {
      if has_id(old_rows, row.id) {
        any item in result.shared { item.key == row.id and item.new_index == index }
      } else {
        any item in result.entrants { item.key == row.id and item.index == index }
      }
    }
  }

  change = compare_by(call, old_rows, new_rows)
  proof lists_the_ids(call, old_rows)
  proof lists_the_ids(call, new_rows)
  change
}
