// The numbers by which the cashier, the journals and the processor name sales and their parts.
import bytes { Bytes }

// Sales and refunds are numbered together, so this word goes before a number, as in "refund 1-3".
pub type Kind = sale | refund

// Names a sale or a refund for good, as in "1-3". Days count from 1. `sale` is a position, like a
// Reference's `part`, and both are shown counting from 1.
pub data SaleId { day: Size, sale: Size }

pub SaleId is Bytes

pub SaleId is Shown {
  fn text(self) -> Text { "{@day}-{@sale + 1}" }
}

pub fn SaleId.read(text: Str) -> SaleId? {
  [day, sale] = text.split('-').list() else return none
  SaleId { day: try Size.of(try day.parse_digits(10)), sale: try read_position(sale) }
}

// Names one part of a sale or a refund for good, as in "1-3-2".
pub data Reference { day: Size, sale: Size, part: Size }

pub fn Reference.sale_id(self) -> SaleId { SaleId { day: @day, sale: @sale } }

// Puts references in the order in which the till gives them out.
pub spec fn Reference.rank(self) -> Int { rank_of(@day, @sale + 1, @part + 1) }

// Orders by day, then sale, then part, since a position fits in 64 bits.
pub spec fn rank_of(day: Int, sale: Int, part: Int) -> Int { (day << 128) + (sale << 64) + part }

pub Reference is Shown {
  fn text(self) -> Text { "{@day}-{@sale + 1}-{@part + 1}" }
}

pub Reference is FromText {
  fn read(text: Str) -> Reference? {
    [day, sale, part] = text.split('-').list() else return none
    Reference {
      day: try Size.of(try day.parse_digits(10)),
      sale: try read_position(sale),
      part: try read_position(part),
    }
  }
}

fn read_position(text: Str) -> Size? { Size.of(i128(try text.parse_digits(10)) - 1) }
