// A paid sale's receipt.
import ./money { Money }
import ./sale { Sale }

const width = 32
const rule = "-".repeat(width)

pub fn render(name: Str, sale: Sale, is_copy: Bool) -> Text {
  // It says whether it's a copy, and lists just the cards that paid, and then the total.
  claim result.bytes
    == (if is_copy { "{rule}\nRECEIPT {name} (COPY)\n" } else { "{rule}\nRECEIPT {name}\n" }).bytes
      + sale.parts.flat_map(part => if part.stage is :approved | :confirmed {
        row(part.card, part.amount).bytes
      } else {
        []
      })
      + "{row("TOTAL", sale.total)}{rule}\n".bytes

  mark = if is_copy { " (COPY)" } else { "" }
  var text = "{rule}\nRECEIPT {name}{mark}\n"
  for part in sale.parts {
    if part.pays() { text += row(part.card, part.amount) }
  }

  "{text}{row("TOTAL", sale.total)}{rule}\n"
}

fn row(label: Str, amount: Money) -> Text {
  claim result.starts_with(label) and result.ends_with(" {amount}\n")

  figure = " {amount}"
  "{label.pad_end(width - figure.size)}{figure}\n"
}
