import ./helpers { amount }

test "an amount is written with two decimals and no separators" {
  expect ["0", "0.05", "12.50", "007", "1234567.89"].map(text => amount(text).text())
    == ["0.00", "0.05", "12.50", "7.00", "1234567.89"]
}

test "an amount is digits, and then perhaps a point and exactly two digits" {
  text = each(
    "",
    ".",
    "1.",
    ".50",
    "1.5",
    "1.500",
    "1.5x",
    "1..5",
    "1.50.",
    "1.+5",
    "+1",
    "-1",
    "1,000",
    "1_000",
    "1e3",
    " 1",
    "1 ",
    "$1",
    "١",
  )
  expect Amount.read(text) is none
}

test "sums are exact at any size" {
  nines = "9".repeat(6000)
  expect amount("{nines}.99").plus(amount("0.01")).text() == "1{"0".repeat(6000)}.00"
  expect amount("0.07").times(Nat.from_u64(u64.max_value())).text() == "1291272085159668613.05"
  expect amount("1").minus(amount("0.01")) == amount("0.99")
  expect amount("1").minus(amount("1.01")) is none
  expect amount("9.99").is_below(amount("10")) and not amount("10").is_below(amount("10.00"))
}
