// Says how much of something has built up by any day, without adding it up again for each goal.
import time { Date }

// What's added on one day, in any unit. It may be money that comes free, or money that falls due.
pub data Addition { date: Date, amount: i128 }

pub spec fn added_by(additions: [Addition], day: Date) -> Int {
  additions.sum(addition => if day < addition.date { 0 } else { addition.amount })
}

pub type RunningTotals { additions: List<Addition>, totals: List<i128> }
  claim @additions.map(addition => addition.date).is_sorted()
  claim @totals.size == @additions.size + 1
  claim every count, total in @totals { total == @additions[..count].sum(each => each.amount) }

pub spec fn RunningTotals.sum_by(self, day: Date) -> Int { added_by(@additions, day) }

pub fn RunningTotals.new(take additions: List<Addition>) -> RunningTotals {
  claim every day: Date { result.sum_by(day) == added_by(old additions, day) }

  additions.sort_by(addition => addition.date)
  var totals: List<i128> = [0]
  for at, addition in additions { totals.push(totals[at] + addition.amount) }

  RunningTotals { additions, totals }
}

pub fn RunningTotals.by(self, day: Date) -> i128 {
  claim result == @sum_by(day)

  count = @additions.partition_point(addition => addition.date <= day)
  @totals[count]
}
