// A book that only changes by events that are on disk.
import bytes
import tasks
import server/wal
import ./book { Book, Event, Stage, stage_of }
import ./journal { Journal }

const journal_name: Literal = "till"
const killed_exit_code: u8 = 137

pub type SavedBook {
  pub readonly book: Book,
  journal: Journal,
  cut_before: Stage?,
  events: Events,  // Those that the log had at the start, and those that it has been given since.
}
  // A running till and a restart get the same book from the same journal.
  claim replayed(@events) is some(book) and identical(book, @book)

type Events = ProofOnly<List<Event>>

fn followed_by(events: Events, event: Event) -> Events { proof_only(events + [event]) }

// The book that these events add up to, or none if one of them is refused.
spec fn replayed(events: [Event]) -> Book? {
  latest = events.last() else return Book()
  (try replayed(events[..events.size - 1])).after(latest)
}

// To act out a power cut, `cut_before` ends the program as it's about to save that stage.
pub fn SavedBook.open(folder: Path, cut_before: Stage?) -> SavedBook {
  // Each record that reaches `replay` is in the book. That all of them reach it is only tested.
  claim if succeeds {
    replay never returned none and result.events.size == replay.calls.size
  }

  claim if succeeds {
    every replay returned found { found is some(event) and result.events.has(event) }
  }

  var book = Book(), events: Events = proof_only([])
  journal = Journal.open(folder, journal_name, record => {
    events = followed_by(events, replay(edit book, record) else return false)
    true
  })

  SavedBook { book, journal, cut_before, events }
}

// An event that the book refuses isn't saved. If the disk fails, the book may be ahead of the
// journal, so the program has to stop.
pub fn SavedBook.record(edit self, event: Event) {
  claim if succeeds {
    last wal.BlockingLog.append(_, saved) returned _ and bytes.try_decode<Event>(saved) == event
  }

  claim if succeeds { wal.BlockingLog.append never failed }

  // The log is given each event that the book accepts, once, and no other.
  claim never uses files except [wal.BlockingLog.append]
  claim wal.BlockingLog.append.calls.size <= 1
  claim if (old @book).after(event) is none {
    fails and @events == old @events and wal.BlockingLog.append never called
  } else {
    @events == old @events + [event] and wal.BlockingLog.append called
  }

  @book.apply(event)
  @events = followed_by(@events, event)
  if @cut_before == stage_of(event) { tasks.quit(killed_exit_code) }
  @journal.append(bytes.encode(event))
}

// Returns none if the record isn't an event that the book accepts.
fn replay(edit book: Book, record: [u8]) -> Event? {
  claim if bytes.try_decode<Event>(record) is some(event)
      and (old book).after(event) is some(next) {
    result == event and identical(book, next)
  } else {
    result is none and identical(book, old book)
  }

  event = try bytes.try_decode<Event>(record)
  book.apply(event) catch _ { return none }
  event
}

// Passes on each saved event, with the book as it was afterward. A till may be running meanwhile.
pub fn each_event(folder: Path, visit: fn(Book, Event)) {
  var book = Book()
  journal.read(folder, journal_name, record => {
    event = replay(edit book, record) else return false
    visit(book, event)
    true
  })
}
