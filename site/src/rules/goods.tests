fn titles(care: Care) -> Text {
  Goods.all.filter(it => it.care == care).map(it => it.title).join(", ")
}

test "four kinds of goods are fragile, and five are urgent" {
  expect titles(:fragile) == "Spare spectacles, A birthday cake, Cough syrup, Plum jam"
  expect titles(:urgent)
    == "Love letters, A very late library book, Wedding invitations, Tide tables, A tax demand"
}

test "each day's goods carry on from the day before's" {
  expect packed_on(1, 0) == :cheese and packed_on(2, 0) == :fiddle_strings
  expect packed_on(4, 1) == :tax_demand and packed_on(4, 2) == :cheese
  expect packed_on(18, 4) == :cake
}
