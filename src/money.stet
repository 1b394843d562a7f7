// Amounts of money, in one currency that has cents.

pub type Money = Decimal(2)

// What a bill or a payment can be for.
pub type Amount = Money where it > 0

// An amount that has a minus sign if it's a refund's.
pub type SignedAmount = Money where it != 0

// Reads an amount such as "12" or "12.50".
pub fn read_amount(text: Str) -> Amount? {
  if not text.bytes.all(byte => byte.is_digit() or byte == '.') { return none }
  Amount.of(try Money.read(text))
}

test "an amount is positive, and in whole cents" {
  expect read_amount("12") == 12.00
  expect read_amount("0.01") == 0.01
  expect read_amount(each("", ".", "0", "0.00", "-1", "+1", "1.005", "1e3", "1,50", "1.2.3"))
    is none
  expect read_amount("92233720368547758.08") is none
}
