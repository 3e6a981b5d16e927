import ./samples { date }

fn parcel(free_on: Str, grains: Grains) -> Parcel { Parcel { free_on: date(free_on), grains } }

test "money is free on the day that its lock ends, and not the day before" {
  parcels = [parcel("2030-01-01", 5), parcel("2027-01-09", 2)]
  expect free_by(parcels, date("2029-12-31")) == 2
  expect free_by(parcels, date("2030-01-01")) == 7
}

test "a lock delays earlier parcels, and leaves later ones alone" {
  parcels = [parcel("2028-01-01", 1), parcel("2035-01-01", 2), parcel("2029-01-01", 4)]
  expect lock(parcels, date("2030-01-01")) == [parcel("2030-01-01", 5), parcel("2035-01-01", 2)]
}

test "empty parcels are dropped" { expect lock([parcel("2028-01-01", 0)], none) == [] }
