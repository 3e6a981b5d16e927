// When money can be sold. A lock is one day, the first on which the money is free, or none.
part proofs/locks

import time { Date }
import ./catalog { Catalog, Entry }
import ./goals { Goal }
import ./holdings { Holding }

pub spec fn is_locked_beyond(lock: Date?, day: Date) -> Bool { lock is some(end) and day < end }

pub fn has_ended(lock: Date?, day: Date) -> Bool { (lock else day) <= day }

// Returns the lock that ends later.
fn later_lock(first: Date?, second: Date?) -> Date? {
  claim every day: Date {
    is_locked_beyond(result, day) == (is_locked_beyond(first, day) or is_locked_beyond(second, day))
  }

  if first is some(end) and has_ended(second, end) { first } else { second }
}

// A product is wholly locked while it has a lock, or holds any share of something that's locked.
pub spec fn is_product_locked(catalog: Catalog, id: Str, day: Date) -> Bool {
  decreases catalog.rank(id)

  product = catalog.find(id) else return false
  if is_locked_beyond(product.locked_until, day) { return true }
  :fund(parts) = product.contents else return false
  proof catalog.parts_come_first(id)
  any part in parts.entry_list() { part.value > 0 and is_product_locked(catalog, part.key, day) }
}

// Returns the latest lock on or inside each entry, for a Catalog to keep. Tracing could round a
// tiny locked share down to nothing, so this works up from the assets.
pub fn latest_locks(entries: [Entry]) -> List<Date?> {
  claim are_latest_locks(result, entries)

  var locks = List<Date?>()
  for entry in entries {
    var latest = entry.product.locked_until
    for at, place in entry.places {
      if entry.weights[at] > 0 { latest = later_lock(latest, locks[place]) }
    }

    locks.push(latest)
  }

  locks
}

fn product_lock(catalog: Catalog, id: Str) -> Date? {
  claim every day: Date {
    is_locked_beyond(result, day) == is_product_locked(catalog, id, day)
  }

  place = try catalog.place_of(id)
  prove every day: Date {
    is_locked_beyond(catalog.locks[place], day) == is_product_locked(catalog, id, day)
  } by {
    latest_lock_decides(catalog, place, day)
  }

  catalog.locks[place]
}

// A holding is wholly locked by its own lock, its product's, or any inside that product.
pub spec fn is_locked(catalog: Catalog, holding: Holding, day: Date) -> Bool {
  is_locked_beyond(holding.locked_until, day) or is_product_locked(catalog, holding.product, day)
}

pub spec fn unlocked_cents(catalog: Catalog, holding: Holding, day: Date) -> Int {
  if is_locked(catalog, holding, day) { 0 } else { holding.amount.units }
}

// Returns the latest of a holding's locks. Goals, her horizon and sales all go by this one day.
pub fn lock_on(catalog: Catalog, holding: Holding) -> Date? {
  claim every day: Date {
    is_locked_beyond(result, day) == is_locked(catalog, holding, day)
  }

  later_lock(holding.locked_until, product_lock(catalog, holding.product))
}

// Each pair of holdings is the same money, and is free for the same goals.
pub spec fn are_alike_for(
  catalog: Catalog,
  goals: [Goal],
  these: [Holding],
  those: [Holding],
) -> Bool {
  these.size == those.size and every at, this in these {
    that = those[at]
    this.product == that.product and this.amount == that.amount and every goal in goals {
      is_locked(catalog, this, goal.date) == is_locked(catalog, that, goal.date)
    }
  }
}

// Locks that outlast every goal are all extended to this day. A goal may be on it, but then no lock
// outlasts that goal.
const last_day_of_calendar = Date { year: 9999, month: 12, day: 31 }

// Each date is traced through the funds by itself, and each holding may have its own. But only her
// goals ask when a holding is free, so this extends each holding's latest lock, wherever that is,
// to the next goal's date.
pub fn with_locks_at_goals(
  catalog: Catalog,
  take holdings: List<Holding>,
  goals: [Goal],
) -> List<Holding> {
  claim are_alike_for(catalog, goals, old holdings, result)
  claim result.sum(each => each.amount.units) == (old holdings).sum(each => each.amount.units)

  days = goals.map(goal => goal.date).sorted()
  for edit holding in holdings {
    holding.locked_until =
      lock_on(catalog, holding).map(end => first_from(end, days) else last_day_of_calendar)
  }

  holdings
}

// Returns the first of some days that isn't before `start`, or none if they all are.
fn first_from(start: Date, days: [Date]) -> Date? {
  proved require days.is_sorted()
  claim every day in days {
    (day < start) == if result is some(first) { day < first } else { true }
  }

  days.get(days.partition_point(day => day < start))
}
