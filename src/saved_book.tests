import error
import random
import system { FakeDisk }
import ./ids { SaleId }
import ./refund { Terms }
import ./sale { Step }

with Fs, Disk, FileInfo, FileControl = FakeDisk.new()

// Cuts the power, and opens the book again.
fn restarted(take saved: SavedBook) -> SavedBook {
  journal.release(saved.journal)
  Disk.restart(0)
  SavedBook.open("shop", none)
}

// Returns events of every kind for each sale and part, most of which the book would refuse.
fn candidates(book: Book) -> List<Event> {
  var events: List<Event> = [:began(2), :closed]
  for day in 1..=book.day {
    of = SaleId { day, sale: 0 }
    events += [:began_refund(Terms { of }), :began_refund(Terms { of, card: "ann", amount: 1 })]
  }

  for at, sale in book.sales {
    var steps: List<Step> = [
      :requested("ann", 1),
      :requested("bob", 2),
      :corrected(1),
      :corrected(3),
      :abandoned,
      :printing,
      :printed,
    ]
    for part in 0..sale.parts.size {
      steps += [
        :approved(part),
        :declined(part),
        :unanswered(part),
        :confirmed(part),
        :reversed(part),
      ]
    }

    for step in steps { events.push(:stepped(at, step)) }
  }

  events
}

test "a restart after any event rebuilds the same book, without the events that were refused" {
  var saved = SavedBook.open("shop", none), rng = random.new(1), stages = Set<Stage>()
  var refunds = 0
  for _ in 0..400 {
    book = copy saved.book
    for event in candidates(book).filter(event => book.after(event) is none) {
      expect saved.record(event) fails _
    }

    accepted = candidates(book).filter(event => book.after(event) is not none)
    event = accepted[rng.below(accepted.size)]
    saved.record(event)
    stages.add(stage_of(event))
    if event is :began_refund(_) { refunds += 1 }
    saved = restarted(saved)
    expect saved.book == book.after(event)
  }

  expect stages.size == Stage.all.size and refunds > 1
}

test "a record that spans several blocks of the disk is read back too" {
  var saved = SavedBook.open("shop", none)
  saved.record(:began(5))
  saved.record(:stepped(0, :requested("a".repeat(each(10_000, 2_000_000)), 5)))
  book = copy saved.book
  expect restarted(saved).book == book
}

test "a record that makes no sense stops a start, and isn't skipped" {
  nonsense = each(copy "nonsense".bytes, bytes.encode(Event.stepped(0, :printed)))
  var saved = SavedBook.open("shop", none)
  saved.record(:began(5))
  saved.journal.append(nonsense)
  if each(false, true) { saved.record(:stepped(0, :abandoned)) }
  expect restarted(saved) fails error.Error { cause: :damaged, .. }
  expect each_event("shop", (_, _) => {}) fails error.Error { cause: :damaged, .. }
}
