// The terms and lemmas for the proofs in catalog.stet.
part of catalog

// One of an entry's first `count` parts has some weight, and is locked beyond a day.
spec fn has_locked_part(entry: Entry, count: Int, locks: [Date?], day: Date) -> Bool {
  any at in 0..count {
    (entry.weights.get(at) else 0) > 0
      and entry.places.get(at) is some(place)
      and place < locks.size
      and is_locked_beyond(locks[place], day)
  }
}

// Each entry's lock is the latest of its product's own and its parts'.
spec fn are_latest_locks(locks: [Date?], entries: [Entry]) -> Bool {
  opaque

  locks.size == entries.size and every place, entry in entries {
    every day: Date {
      is_locked_beyond(locks[place], day)
        == (is_locked_beyond(entry.product.locked_until, day)
          or has_locked_part(entry, entry.places.size, locks[..place], day))
    }
  }
}

proof fn Catalog.latest_lock_decides(self, place: Int, day: Date) {
  require 0 <= place < @entries.size
  decreases place
  claim place < @locks.size
    and is_locked_beyond(@locks[place], day) == @is_locked(@entries[place].id, day)

  unfold are_latest_locks(@locks, @entries)
  prove every part in @entries[place].places {
    is_locked_beyond(@locks[part], day) == @is_locked(@entries[part].id, day)
  } by {
    @latest_lock_decides(part, day)
  }
}

pub proof fn Catalog.stays_free(self, id: Str, today: Date, day: Date) {
  claim if today <= day and not @is_locked(id, today) { not @is_locked(id, day) }

  if @place_of(id) is some(place) { @latest_lock_decides(place, today) }
}

pub proof fn Catalog.parts_come_first(self, id: Str) {
  claim if @find(id) is some(product) and product.contents is :fund(parts) {
    every part in parts.entry_list() { @rank(part.key) < @rank(id) }
  }
}
