// The name of a made-up card. It begins with a letter, so that a real card's number is refused.
pub type Card = Text where is_card_name(it)

fn is_card_name(name: Str) -> Bool {
  not name.is_empty()
    and name[0].is_letter()
    and name.bytes.all(byte => byte.is_letter() or byte.is_digit() or byte == '-')
}

test "a card's name isn't a number, and has no odd characters" {
  expect is_card_name("visa-4")
  expect not is_card_name(each("", "4111111111111111", "a b", "a\n", "-a"))
}
