import ./samples { date }

fn parcel(free_on: Str, grains: Grains) -> Parcel { Parcel { free_on: date(free_on), grains } }

test "parcels of the same day are merged" {
  parcels = [parcel("2030-01-01", 1), parcel("2035-01-01", 2), parcel("2030-01-01", 4)]
  expect merge(parcels) == [parcel("2030-01-01", 5), parcel("2035-01-01", 2)]
}

test "a pile keeps each date's money, in at most twice as many parcels as dates" (
  given: List<(u8, u32)>,
) {
  parcels = given.map(((year, grains)) => parcel("{2030 + Int(year) % 8}-01-01", grains))
  var pile = Pile.new()
  for each in parcels { pile.add(each) }
  expect merge(pile.parcels) == merge(parcels)
  expect pile.parcels.size <= 2 * merge(parcels).size
}
