// Lets a test compare any two sides, without a book.
pub fn first_day(till: Side, processor: Side) -> Comparison {
  Comparison { day: 1, till, processor }
}
