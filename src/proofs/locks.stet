// The terms and lemmas for the proofs in locks.stet.
part of locks

// One of an entry's first `count` parts has some weight, and is locked beyond a day.
spec fn has_locked_part(entry: Entry, count: Int, locks: [Date?], day: Date) -> Bool {
  any at in 0..count {
    (entry.weights.get(at) else 0) > 0
      and entry.places.get(at) is some(place)
      and place < locks.size
      and is_locked_beyond(locks[place], day)
  }
}

// Each entry's lock is the latest of its product's own and its parts'.
pub spec fn are_latest_locks(locks: [Date?], entries: [Entry]) -> Bool {
  opaque

  locks.size == entries.size and every place, entry in entries {
    every day: Date {
      is_locked_beyond(locks[place], day)
        == (is_locked_beyond(entry.product.locked_until, day)
          or has_locked_part(entry, entry.places.size, locks[..place], day))
    }
  }
}

proof fn latest_lock_decides(catalog: Catalog, place: Int, day: Date) {
  require 0 <= place < catalog.entries.size
  decreases place
  claim place < catalog.locks.size
    and is_locked_beyond(catalog.locks[place], day)
      == is_product_locked(catalog, catalog.entries[place].id, day)

  unfold are_latest_locks(catalog.locks, catalog.entries)
  prove every part in catalog.entries[place].places {
    is_locked_beyond(catalog.locks[part], day)
      == is_product_locked(catalog, catalog.entries[part].id, day)
  } by {
    latest_lock_decides(catalog, part, day)
  }
}

pub proof fn stays_free(catalog: Catalog, id: Str, today: Date, day: Date) {
  claim if today <= day and not is_product_locked(catalog, id, today) {
    not is_product_locked(catalog, id, day)
  }

  if catalog.place_of(id) is some(place) { latest_lock_decides(catalog, place, today) }
}
