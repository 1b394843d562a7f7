// The receipt for a paid sale, or for a refund.
import ./ids { SaleId }
import ./money { Money }
import ./sale { Sale }

const width = 32
const rule = "-".repeat(width)

pub fn render(id: SaleId, sale: Sale, is_copy: Bool) -> Text {
  // It says what it's for and whether it's a copy, and lists just the cards that paid, and then the
  // total. A refund's amounts are negative.
  spec number = "{id.day}-{id.sale + 1}"
  spec heading = if sale.refund is some(refund) {
    "REFUND {number} OF {refund.of}"
  } else {
    "RECEIPT {number}"
  }

  claim result.bytes
    == (if is_copy { "{rule}\n{heading} (COPY)\n" } else { "{rule}\n{heading}\n" }).bytes
      + sale.parts.flat_map(part => if part.stage is :approved | :confirmed {
        row(part.card, sale.signed(part.amount)).bytes
      } else {
        []
      })
      + "{row("TOTAL", sale.signed(sale.total))}{rule}\n".bytes

  title = if sale.refund is some(refund) { "REFUND {id} OF {refund.of}" } else { "RECEIPT {id}" }

  mark = if is_copy { " (COPY)" } else { "" }
  var text = "{rule}\n{title}{mark}\n"
  for part in sale.parts {
    if part.pays() { text += row(part.card, sale.signed(part.amount)) }
  }

  "{text}{row("TOTAL", sale.signed(sale.total))}{rule}\n"
}

fn row(label: Str, amount: Money) -> Text {
  claim result.starts_with(label) and result.ends_with(" {amount}\n")

  figure = " {amount}"
  "{label.pad_end(width - figure.size)}{figure}\n"
}
