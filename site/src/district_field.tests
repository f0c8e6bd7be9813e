test "each comuna's whole name means that comuna, and is the suggestion that Enter picks" {
  for district in District.all {
    expect district_named(district.label) == district
    expect districts_matching(district.label).first() == district
  }
}
