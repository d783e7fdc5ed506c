import ./helpers { mistakes_in }

test "a slip in a name is pointed to, with how to write what may be meant" {
  (name, fault) = each(
    ("// Ana", "has to begin with a letter or a digit"),
    ("\u{200b}- need 2", "has to begin with a letter or a digit"),
    ("Ana; Ben", "can't contain `;`"),
    ("Ana (AWAY)", "can't contain the word `away`"),
    ("Needed 2", "can't contain the word `needed`"),
    ("Kitchen needs 2", "can't contain the word `needs`"),
    ("Sam Need", "can't contain the word `need`"),
    ("2need", "can't contain the word `need`"),
  )
  expect mistakes_in("  {name} : {each("every day, all day", "away 2027-01-08", "someday")}")
    == "1 [{name}] a volunteer's name {fault}: {advice}"
}

test "names of days may have what a volunteer's can't" {
  name = each("away", "need", "-fair", "fair;gala")
  expect mistakes_in("the {name} = 2027-01-08\nAna: the {name}, all day") == ""
}
