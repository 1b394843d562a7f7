// Shows the till's journal, with a line for each stage that was saved.
import io
import ./book { Book, Event, stage_of }
import ./saved_book

pub fn print(folder: Path) {
  io.with_stdout(add => saved_book.each_event(folder, (book, event) => {
    // A replay can't pass a failure on, but `with_stdout` fails at the end if any line was lost.
    add("{stage_of(event).name.pad_end(10)} {subject(book, event)}\n") catch _ {}
  }))
}

// `book` has already had the event applied.
fn subject(book: Book, event: Event) -> Text {
  match event {
    :began(total) => "{book.title(book.sales.size - 1)} {total}"
    :began_refund(terms) => {
      at = book.sales.size - 1
      "{book.title(at)} {book.sales[at].total} of sale {terms.of}"
    }
    :stepped(at, step) => match step {
      :requested(_, _) => book.describe(book.reference(at, book.sales[at].parts.size - 1))
      :approved(part) | :declined(part) | :unanswered(part) | :confirmed(part) | :reversed(part) =>
        book.describe(book.reference(at, part))
      :corrected(total) => "{book.title(at)} {total}"
      :abandoned | :printing | :printed => book.title(at)
    }
    :closed => "day {book.day - 1}"
  }
}
