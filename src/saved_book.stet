// A book that only changes by events that are on disk.
import bytes
import tasks
import server/wal
import ./book { Book, Event, Stage, stage_of }
import ./journal

const journal_name = "till"
const killed_exit_code: u8 = 137

pub type SavedBook { pub readonly book: Book, log: wal.BlockingLog, cut_before: Stage? }

// To act out a power cut, `cut_before` ends the program as it's about to save that stage.
pub fn SavedBook.open(folder: Path, cut_before: Stage?) -> SavedBook {
  var book = Book()
  log = journal.open(folder, journal_name, record => {
    event = bytes.try_decode<Event>(record) else return false
    book.apply(event) catch _ { return false }
    true
  })

  SavedBook { book, log, cut_before }
}

// An event that the book refuses isn't saved. If the disk fails, the book may be ahead of the
// journal, so the program has to stop.
pub fn SavedBook.record(edit self, event: Event) {
  @book.apply(event)
  if @cut_before == stage_of(event) { tasks.quit(killed_exit_code) }
  @log.append(bytes.encode(event))
}
