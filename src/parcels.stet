// Sums of money, each with the first day on which it can be spent.
import time { Date }
import ./money { Grains }

pub data Parcel { free_on: Date, grains: Grains }

pub fn total(parcels: [Parcel]) -> i128 { parcels.sum(parcel => parcel.grains) }

pub spec fn sum_of(parcels: [Parcel]) -> Int { parcels.sum(parcel => parcel.grains) }

pub spec fn sum_free_by(parcels: [Parcel], day: Date) -> Int {
  parcels.sum(parcel => if day < parcel.free_on { 0 } else { parcel.grains })
}

// With a day, it's only what's free by then.
pub spec fn grains_by(parcels: [Parcel], day: Date?) -> Int {
  if day is some(date) { sum_free_by(parcels, date) } else { sum_of(parcels) }
}

pub spec fn has_rising_dates(parcels: [Parcel]) -> Bool {
  every later in 0..parcels.size {
    every earlier in 0..later { parcels[earlier].free_on < parcels[later].free_on }
  }
}

// Merges the parcels that come free on the same day. Without that, funds that share their parts
// would double the parcels at each level.
pub fn merge(parcels: [Parcel]) -> List<Parcel> {
  claim sum_of(result) == sum_of(parcels)
  claim every day: Date { sum_free_by(result, day) == sum_free_by(parcels, day) }

  // There's one parcel for each date.
  claim has_rising_dates(result)
  claim every parcel in result { parcels.any(given => given.free_on == parcel.free_on) }

  sorted = parcels.sorted_by(parcel => parcel.free_on)
  var merged = List<Parcel>()
  for at, parcel in sorted {
    invariant sum_of(merged) == sum_of(sorted[..at])
    invariant every day: Date { sum_free_by(merged, day) == sum_free_by(sorted[..at], day) }
    invariant has_rising_dates(merged)
    invariant every each in merged { parcels.any(given => given.free_on == each.free_on) }
    invariant if merged.last() is some(last) { at > 0 and last.free_on == sorted[at - 1].free_on }

    if merged.last() is some(last) and last.free_on == parcel.free_on {
      merged[merged.size - 1].grains += parcel.grains
    } else {
      merged.push(parcel)
    }
  }

  merged
}

// Collects parcels, and merges them as they come, so that its size depends on their dates and not
// on their number.
pub type Pile {
  pub readonly parcels: List<Parcel>,
  merged_count: Size,
  next: Size,  // where the next parcel is likely to belong
}
  // So it never has more than twice as many parcels as dates.
  claim @merged_count <= @parcels.size <= 2 * @merged_count
  claim has_rising_dates(@parcels[..@merged_count])

pub fn Pile.new() -> Pile {
  claim result.parcels == []

  Pile { parcels: [], merged_count: 0, next: 0 }
}

pub spec fn Pile.has_gained(self, before: Pile, parcel: Parcel) -> Bool {
  sum_of(@parcels) == sum_of(before.parcels) + parcel.grains
    and (every day: Date {
      sum_free_by(@parcels, day)
        == sum_free_by(before.parcels, day) + if day < parcel.free_on { 0 } else { parcel.grains }
    })
    and every each in @parcels {
      each.free_on == parcel.free_on or before.parcels.any(given => given.free_on == each.free_on)
    }
}

pub fn Pile.add(edit self, parcel: Parcel) {
  claim @has_gained(old self, parcel)

  if @place_of(parcel.free_on) is some(at) {
    @parcels[at].grains += parcel.grains
    @next = at + 1
    return
  }

  // Inserting each new date in its place would take time that grows with the square of the dates.
  @parcels.push(parcel)
  if @parcels.size > 2 * @merged_count {
    @parcels = merge(@parcels)
    @merged_count = @parcels.size
  }
}

pub fn Pile.add_all(edit self, parcels: [Parcel]) {
  claim every day: Date? {
    grains_by(@parcels, day) == grains_by(old @parcels, day) + grains_by(parcels, day)
  }

  for at, parcel in parcels {
    invariant every day: Date? {
      grains_by(@parcels, day) == grains_by(old @parcels, day) + grains_by(parcels[..at], day)
    }

    @add(parcel)
  }
}

// A fund passes its parcels down in the order of their dates, so trying `next` saves most searches.
fn Pile.place_of(self, day: Date) -> Size? {
  if @parcels.get(@next)?.free_on == day { return @next }
  at = @parcels[..@merged_count].partition_point(parcel => parcel.free_on < day)
  if @parcels.get(at)?.free_on == day { at } else { none }
}
