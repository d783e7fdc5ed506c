import ./helpers { refusal }

fn weekdays_of(text: Str) -> Text {
  var words = Words(text)
  read_weekdays(edit words).map(day => day.short_name).join(" ")
}

test "weekdays are listed, or run through the week" {
  expect weekdays_of("Monday and WED") == "Mon Wed"
  expect weekdays_of("Friday through Monday and Wednesday") == "Fri Sat Sun Mon Wed"
}

test "doubtful weekdays are refused" {
  expect refusal("Friday, all day").starts_with("[Friday] this could be one week or every week")
  expect refusal("every Mon through Mon, all day")
    == "[Mon] this could be one day or the whole week"
  expect refusal("every Tue and Mon through Wed, all day")
    == "[Mon through Wed] this repeats a weekday"
}
