// A book that only changes by events that are on disk.
import bytes
import tasks
import server/wal
import ./book { Book, Event, Stage, stage_of }
import ./journal

const journal_name = "till"
const killed_exit_code: u8 = 137

pub type SavedBook { pub readonly book: Book, log: wal.BlockingLog, cut_before: Stage? }

// To act out a power cut, `cut_before` ends the program as it's about to save that stage.
pub fn SavedBook.open(folder: Path, cut_before: Stage?) -> SavedBook {
  var book = Book()
  log = journal.open(folder, journal_name, record => replay(edit book, record) is not none)
  SavedBook { book, log, cut_before }
}

// An event that the book refuses isn't saved. If the disk fails, the book may be ahead of the
// journal, so the program has to stop.
pub fn SavedBook.record(edit self, event: Event) {
  claim if succeeds {
    last wal.BlockingLog.append(_, saved) returned _ and bytes.try_decode<Event>(saved) == event
  }

  @book.apply(event)
  if @cut_before == stage_of(event) { tasks.quit(killed_exit_code) }
  @log.append(bytes.encode(event))
}

// Returns none if the record isn't an event that the book accepts.
fn replay(edit book: Book, record: [u8]) -> Event? {
  event = try bytes.try_decode<Event>(record)
  book.apply(event) catch _ { return none }
  event
}

// Passes on each saved event, with the book as it was afterward. A till may be running meanwhile.
pub fn each_event(folder: Path, visit: fn(Book, Event)) {
  var book = Book()
  wal.read(folder, journal_name, record => {
    event = replay(edit book, record) else return false
    visit(book, event)
    true
  })
}
