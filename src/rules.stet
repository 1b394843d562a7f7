// The questions that claims ask about what the till has saved, sent and printed so far.
import ./book { Book }
import ./link { Link }
import ./protocol { Reference, Request }
import ./sale { Part }
import ./saved_book { SavedBook }

pub spec fn is_saved_first(request: Request) -> Bool {
  if request is :authorize(reference, card, amount) {
    last SavedBook.record(saved, event) returned _
      and event == :stepped(reference.sale, :requested(card, amount))
      and saved.book.part(reference) == Part { card, amount, stage: :requested }
  }
}

// Whether a reference comes after that of every request so far.
pub spec fn outranks_requests(reference: Reference) -> Bool {
  every Link.ask(_, earlier) returned _ {
    if earlier is :authorize(asked, _, _) { asked.rank() < reference.rank() }
  }
}

// Whether each request so far has a reference that was given out between these two books.
pub spec fn uses_new_references(was: Book, book: Book) -> Bool {
  was.latest_rank() <= book.latest_rank()
    and every Link.ask(_, request) returned _ {
      if request is :authorize(reference, _, _) {
        was.latest_rank() < reference.rank() <= book.latest_rank()
      }
    }
}
