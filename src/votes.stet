// Gives each sheet one vote on a level, which its readings share. Readings of one sheet may be of
// the same patch, so they can't confirm one another.

// Shares such as thirds add up with a rounding error, which mustn't break a tie.
const slack = 1e-9

// Returns each reading's share of a vote, given each reading's sheet.
pub fn shares(sheets: [Str]) -> List<F64> {
  var counts = Map<Text, Int>()
  for sheet in sheets { counts.increment(sheet) }
  sheets.map(sheet => 1.0 / F64(counts.get(sheet) else panic("every sheet was counted")))
}

pub fn is_majority(votes: F64, all: F64) -> Bool { votes > all * (0.5 + slack) }

// The mean of the sheets' means. Here and below, `value_shares` comes from `shares`.
pub fn mean(values: [F64], value_shares: [F64]) -> F64 {
  require values.size > 0 and value_shares.size == values.size

  // They're added in order of size, so that the order of a file's rows can't tip a rounding.
  parts = List.filled_by(values.size, at => values[at] * value_shares[at])
  sheet_count = value_shares.sum().round()
  parts.sorted_by(part => part).sum() / sheet_count
}

// Where the votes split evenly, it's halfway between the two sides.
pub fn median(values: [F64], value_shares: [F64]) -> F64 {
  require values.size > 0 and value_shares.size == values.size

  all = value_shares.sum()
  rising = List.filled_by(values.size, at => at).sorted_by(at => values[at])
  var lower = values[rising[0]], below = 0.0
  for at in rising {
    if is_majority(all - below, all) { lower = values[at] }
    below += value_shares[at]
    if is_majority(below, all) { return (lower + values[at]) / 2.0 }
  }

  panic("all the votes are a majority")
}

test "with a reading from each sheet, it's the plain median" {
  expect median([9.0, 1.0, 2.0], shares(["a", "b", "c"])) == 2.0
  expect median([9.0, 1.0, 2.0, 4.0], shares(["a", "b", "c", "d"])) == 3.0
}

test "two sheets tie, however many readings one of them has" {
  times = each(1..=30)
  sheets = List.filled_by(times + 1, at => if at == 0 { "a"[..] } else { "b"[..] })
  expect median([1.0] + List.filled(times, 5.0), shares(sheets)) == 3.0
}
