test "an amount may have a dollar sign, commas and cents" {
  expect read_sample("500000") == some(500_000)
  expect read_sample(" $ 1,234,567.89 ") == some(1_234_567.89)
  expect read_sample(".5") == some(0.50)
  expect read_sample("0.01") == some(0.01)
  expect read_sample("999,999,999.99") == some(largest_sample)
}

test "anything that could be misread is not an amount" {
  expect read_sample(each("", "$", ".", "-5", "+5", "1e3", "1.005", "1.2.3", "lots")) is none
  expect read_sample(each("12,50", "1,", ",100", "0,100", "1234,567", "1.000,00")) is none
  expect read_sample(each("500.000", "$1.250")) is none
  expect read_sample(each("0", "1,000,000,000", "99999999999999999999999")) is none
}

test "a share is above 0 and at most 100, to two decimals" {
  expect read_percent("33.33 %") == some(33.33)
  expect read_percent("0.01") == some(0.01) and read_percent("100") == some(100)
  expect read_percent(each("", "0", "100.01", "-1", "33.333", "1/3", "12,5")) is none
}

test "figures are written as people expect" {
  expect dollars(1_234_567.5) == "$1,234,567.50" and dollars(0) == "$0.00"
  expect percent_text(100) == "100%" and percent_text(12.5) == "12.5%" and percent_text(0) == "0%"
}

test "an amount reads back as it was written" (cents: u32) {
  amount = Money.units(Int(cents) + 1)
  expect read_sample(dollars(amount)) == amount
}

test "in any country's punctuation, an amount is read as it was meant or not at all" (
  leading: u16,
  zeros: u8,
) {
  amount = Money.units((Int(leading) + 1) * 10.pow(zeros % 7))
  (thousands, point) = each((",", "."), (".", ","), (" ", ","), ("'", "."), ("", ","))
  for usual in [money_digits(amount), money_digits(amount).replace(".00", "")] {
    typed = usual.replace(",", "_").replace(".", point).replace("_", thousands)
    expect (read_sample(typed) else amount) == amount
  }
}

test "every share that can be typed is read as typed, and is printed as the same number" {
  for hundredths in 1..=100_00 {
    percent = Percent.units(hundredths)
    expect read_percent("{hundredths / 100}.{(hundredths % 100).zero_pad(2)}") == percent
    expect read_percent(percent_text(percent)) == percent
  }
}

test "the odd cents go to the parts that lost the most, and then to the earliest" {
  expect divide_equally(1.00, 3) == [0.34, 0.33, 0.33]
  expect divide(1.00, [1, 2]) == [0.33, 0.67]
}
