import ./helpers { refusal }

test "a phrase needs its hours, and nothing after them is ignored" {
  expect refusal("every Friday") == "[] expected a comma and the hours, but the line ends"
  expect refusal("every Monday, Friday, all day").starts_with("[Friday] join weekdays with `and`")
  expect refusal("every Friday, all day maybe").starts_with("[maybe] expected ")
}
