import ./reader

test "an interest adds up the owner's tracts, by acres and royalty" {
  family = reader.read_ledger("""
    tract Home: 160 acres, first owner Elias
    tract Creek: 80 acres, first owner Ada
    well Unit: 640 acres; 40 acres of Home at 1/8; all of Creek at 3/16
    1950-01-01 in Home: Elias conveys all of share to Ada, Ben and Cora
    """)
  titles = family.tracts.map(tract => title.follow(tract))
  interests = current(family.wells[0], titles)
    .map(((owner, found)) => { "{family.name_of(owner)}: {found.parts} {found.total}" })
  expect interests == ["Ada: [1/384, 3/128] 5/192", "Ben: [1/384] 1/384", "Cora: [1/384] 1/384"]
}
