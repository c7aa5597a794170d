expect parse_depths("32,4,66,4,49") == usual_depths

test "any five depths are read back, in order" (depths: Depths) {
  expect parse_depths(depths.map(depth => "{depth}").join(",")) == depths
}

test "a depth is from 4 to 66, wherever it stands" {
  at = each(0..5)
  for number in -10..=110 {
    text = List.filled_by(5, site => if site == at { "{number}" } else { "30" }).join(",")
    expect (parse_depths(text) is not none) == (4 <= number <= 66)
  }
}

test "a depth is in plain digits, with no leading zero" {
  word = each(
    "",
    "04",
    "032",
    "+4",
    " 4",
    "4 ",
    "4\n",
    "4.0",
    "1e1",
    "1_0",
    "0x10",
    "4cm",
    "４",
    "٤",
    "18446744073709551620",
    "9223372036854775808",
  )
  expect parse_depths(each("{word},4,66,4,49", "32,4,{word},4,49", "32,4,66,4,{word}")) is none
}

test "there are five, with only commas between them" {
  text = each(
    "",
    "32",
    "32,4,66,4",
    "32,4,66,4,49,4",
    "32,4,66,4,49,",
    ",32,4,66,4,49",
    "32,4,,66,4,49",
    "32, 4, 66, 4, 49",
    "32 4 66 4 49",
    "32;4;66;4;49",
    "32,4,deep,66,4,49",
  )
  expect parse_depths(text) is none
}
