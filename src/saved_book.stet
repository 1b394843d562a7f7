// A book that only changes by events that are on disk.
import bytes
import server/wal
import ./book { Book, Event }
import ./journal

const journal_name = "till"

pub type SavedBook { pub readonly book: Book, log: wal.BlockingLog }

pub fn SavedBook.open(folder: Path) -> SavedBook {
  var book = Book()
  log = journal.open(folder, journal_name, record => {
    event = bytes.try_decode<Event>(record) else return false
    book.apply(event) catch _ { return false }
    true
  })

  SavedBook { book, log }
}

// An event that the book refuses isn't saved. If the disk fails, the book may be ahead of the
// journal, so the program has to stop.
pub fn SavedBook.record(edit self, event: Event) {
  @book.apply(event)
  @log.append(bytes.encode(event))
}
