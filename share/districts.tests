test "each region has as many comunas as it should, and no name comes twice" {
  sizes = Region.all.map(region => District.all.count(district => district.region == region))
  expect sizes == [4, 7, 9, 9, 15, 38, 52, 33, 30, 21, 33, 32, 12, 30, 10, 11]
  expect Set.of(District.all.map(district => Text(district.label))).size == 346
}
