test "numbers are read as people type them" {
  expect Quantity.level.read(" -25 ") == -25
  expect Quantity.level.read("25.0") == 25
  expect Quantity.hours.read("7") == 70
  expect Quantity.hours.read(".5") == 5
  expect Quantity.hours.read("2,5") == 25
  expect Quantity.hours.read("۱۲٫۵") == 125
  expect Quantity.level.read("−٣٠٩") == -309
}

test "anything else is refused, and never rounded" {
  text = each(
    "",
    "-",
    ".",
    "6.",
    "1.25",
    "1,000",
    "ten",
    "1 2",
    "--1",
    "-1",
    "240.1",
    "99999999999999999999",
  )
  expect Quantity.hours.read(text) is none
}

test "a height in meters isn't taken for centimeters" { expect Quantity.level.read("1.2") is none }

test "what's written reads back" (quantity: Quantity, offset: u16) {
  number = min(quantity.low + offset, quantity.high)
  expect quantity.read(quantity.write(number)) == number
}

test "no number is longer than the room that its field keeps" {
  for quantity in Quantity.all {
    for number in quantity.low..=quantity.high {
      expect quantity.write(number).size <= quantity.longest()
    }
  }
}

test "meters are written to the centimeter, with no more decimals than they need" {
  expect [0, 5, 105, 250, 1500].map(write_meters) == ["0", "0.05", "1.05", "2.5", "15"]
}
