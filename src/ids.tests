test "a sale's number reads back" (id: SaleId) { expect SaleId.read("{id}") == id }

test "other words aren't a sale's number" {
  expect SaleId.read(each("", "1", "1-", "-1", "1-0", "1-1-1", "+1-1", "a-1")) is none
}

test "a reference reads back" (reference: Reference) {
  expect Reference.read("{reference}") == reference
}

expect Reference.read("1-0-1") is none
