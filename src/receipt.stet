// A paid sale's receipt.
import ./money { Money }
import ./sale { Sale }

const width = 32

pub fn render(name: Str, sale: Sale, is_copy: Bool) -> Text {
  rule = "-".repeat(width)
  mark = if is_copy { " (COPY)" } else { "" }
  var text = "{rule}\nRECEIPT {name}{mark}\n"
  for part in sale.parts {
    if part.pays() { text += row(part.card, part.amount) }
  }

  "{text}{row("TOTAL", sale.total)}{rule}\n"
}

fn row(label: Str, amount: Money) -> Text {
  figure = " {amount}"
  "{label.pad_end(width - figure.size)}{figure}\n"
}
