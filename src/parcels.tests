import ./samples { date }

fn parcel(free_on: Str, grains: Grains) -> Parcel { Parcel { free_on: date(free_on), grains } }

test "money is free on the day that its lock ends, and not the day before" {
  totals = RunningTotals.new([parcel("2030-01-01", 5), parcel("2027-01-09", 2)])
  expect totals.by(date("2027-01-08")) == 0
  expect totals.by(date("2029-12-31")) == 2
  expect totals.by(date("2030-01-01")) == 7
}

test "a lock delays earlier money, and leaves later money alone" {
  expect after_lock(date("2028-01-01"), date("2030-01-01")) == date("2030-01-01")
  expect after_lock(date("2035-01-01"), date("2030-01-01")) == date("2035-01-01")
  expect after_lock(date("2028-01-01"), none) == date("2028-01-01")
}

test "parcels of the same day are merged" {
  parcels = [parcel("2030-01-01", 1), parcel("2035-01-01", 2), parcel("2030-01-01", 4)]
  expect merge(parcels) == [parcel("2030-01-01", 5), parcel("2035-01-01", 2)]
}
