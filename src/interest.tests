import ./reader
import ./rounding

test "the largest interest is all of a well" {
  family = reader.read_ledger("""
    tract Home: 26 2/3 acres, first owner Elias
    tract Creek: 80 acres, first owner Elias
    well Unit: 40 acres; all of Home at 100%; 13 1/3 acres of Creek at 1
    """)
  titles = family.tracts.map(tract => title.follow(tract))
  expect current(family.wells[0], titles).map(((_, found)) => rounding.long_decimal(found.total))
    == ["1.00000000"]
}

test "an interest adds up the owner's tracts, by acres and royalty" {
  family = reader.read_ledger("""
    tract Home: 160 acres, first owner Elias
    tract Creek: 80 acres, first owner Ada
    well Unit: 640 acres; 40 acres of Home at 1/8; all of Creek at 3/16
    1950-01-01 in Home: Elias conveys all of share to Ada, Ben and Cora
    """)
  titles = family.tracts.map(tract => title.follow(tract))
  interests = current(family.wells[0], titles)
    .map(((owner, found)) => { "{family.name_of(owner)}: {found.earnings} {found.total}" })
  expect interests == ["Ada: [1/384, 3/128] 5/192", "Ben: [1/384] 1/384", "Cora: [1/384] 1/384"]
}
