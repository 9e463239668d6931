test "a comma goes only between thousands" {
  expect number<Miles>("1,234.5") == 1_234.5
  expect number<Miles>(each("12,34.5", "1,234.5,0", "1234.5,0", ",234", "1,", "0,234", "1,234.5.0"))
    is none
}
