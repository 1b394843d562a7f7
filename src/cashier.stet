// Reads the cashier's commands from standard input, and passes them to the till.
import io
import tasks
import server/wal
import ./card { Card }
import ./ids { SaleId }
import ./link { Link }
import ./money { Amount }
import ./refund { Terms }
import ./refusal { Refusal }
import ./rules { has_lost_no_save, is_new, is_repeat, is_saved_first, uses_new_references }
import ./saved_book { SavedBook }
import ./till { Till }

const retry_interval = 5s
const byte_order_mark = "\u{feff}"

type Order =
  | sale(total: Amount)
  | card(Card, share: Amount?)
  | total(Amount)
  | resume
  | abandon
  | refund(Terms)
  | close

// Returns the next line with its newline, if it has one. The reader's own `read_line` hides that.
fn read_line(edit input: io.Reader) -> Text? {
  start = input.position()
  var line = try input.read_until('\n')
  if input.position() > start + line.size { line.push('\n') }
  text = line.utf8_lossy()
  if start == 0 { text.trim_prefix(byte_order_mark) } else { text }
}

fn parse_order(line: Str) -> Order {
  if not line.ends_with("\n") { fail Refusal.cut_short }
  match line.words().list() {
    ["sale", total] => :sale(parse_amount(total))
    ["card", name] => :card(parse_card(name), none)
    ["card", name, share] => :card(parse_card(name), parse_amount(share))
    ["total", total] => :total(parse_amount(total))
    ["resume"] => :resume
    ["abandon"] => :abandon
    ["refund", sale] => :refund(Terms { of: parse_sale(sale) })
    ["refund", sale, name] if name[0].is_letter() =>
      :refund(Terms { of: parse_sale(sale), card: parse_card(name) })
    ["refund", sale, amount] =>
      :refund(Terms { of: parse_sale(sale), amount: parse_amount(amount) })
    ["refund", sale, name, amount] =>
      :refund(Terms { of: parse_sale(sale), card: parse_card(name), amount: parse_amount(amount) })
    ["close"] => :close
    else => fail Refusal.bad_command
  }
}

fn parse_amount(word: Str) -> Amount { money.read_amount(word) else fail Refusal.bad_amount }
fn parse_card(word: Str) -> Card { Card.of(word) else fail Refusal.bad_card_name }
fn parse_sale(word: Str) -> SaleId { SaleId.read(word) else fail Refusal.bad_sale_number }

// Returns any complaint for the cashier. Any failure but a Refusal has to stop the till: it can't
// save or print, or it has tried a step that's OutOfOrder, and so has lost track of its own sale.
fn obey(edit till: Till, line: Str) -> LogLine? {
  claim if succeeds { has_lost_no_save() }
  claim uses_new_references(old till.saved.book, till.saved.book)
  claim before Link.ask(_, request) {
    has_lost_no_save() and is_saved_first(request) and is_new(request, old till.saved.book)
  }

  // No line but a close keeps the cashier waiting for what was already owed.
  claim before Link.ask(_, request) {
    if is_repeat(request, old till.saved.book) { line.words().list() is ["close"] }
  }

  // A line that may be cut short saves and sends nothing.
  claim if not line.ends_with("\n") { SavedBook.record never called and Link.ask never called }

  // Nor does a refused `total`.
  claim if succeeds and result is not none and line.words().first() == "total" {
    wal.BlockingLog.append never called and Link.ask never called
  }

  // Every refused line pauses any open bill, and no other line does.
  claim if succeeds and result is not none { till.is_paused or till.saved.book.open_sale() is none }

  claim if succeeds and result is none and till.is_paused { old till.is_paused }

  // Only the cashier's own word ends a pause.
  claim if old till.is_paused and not till.is_paused {
    line.words().list() is ["resume"] | ["abandon"]
  }

  if line.is_blank() { return none }
  {
    match parse_order(line) {
      :sale(total) => till.begin_sale(total)
      :card(card, share) => till.take_card(card, share)
      :total(total) => till.correct_total(total)
      :resume => till.resume()
      :abandon => till.abandon_sale()
      :refund(terms) => till.refund(terms)
      :close => if not till.close_day() { return "the day closed with differences" }
    }
  } catch Refusal(refusal) {
    // The cards that follow may count on this line, so they mustn't pay the bill as it stands.
    till.pause()
    return refusal.text()
  }

  none
}

// Runs until the input ends. Returns false if anything needs the cashier's attention.
pub fn serve(edit till: Till) -> Bool {
  // What the last run left is dealt with first, and no bill is left open at the end.
  claim before obey { Till.recover returned _ }
  claim if succeeds { Till.recover returned _ and Till.shut_down returned _ }

  // Only a line can end a pause.
  claim never uses Till.resume except [obey]
  claim never uses Till.abandon_sale except [obey]

  // A run never ends well with a sale in doubt.
  claim if succeeds and result { till.saved.book.sales.all(sale => sale.recovery() is none) }

  till.recover()
  var input = io.stdin(), line_number = 0, has_complained = false
  var retry_at = Clock.monotonic() + retry_interval
  loop {
    invariant uses_new_references(old till.saved.book, till.saved.book) and has_lost_no_save()

    time_left = retry_at - Clock.monotonic()
    if time_left <= 0s {
      till.retry()
      retry_at = Clock.monotonic() + retry_interval
      continue
    }

    // A line that's half typed when the time runs out stays in the reader.
    next = tasks.limit_waits(time_left, () => read_line(edit input)) catch e {
      if e.reason is :busy | :canceled and Clock.monotonic() >= retry_at { continue }
      fail e
    }

    line = next else break
    line_number += 1
    if obey(edit till, line) is some(complaint) {
      Log.line("till: line {line_number}: {complaint}")
      has_complained = true
    }
  }

  till.shut_down() and not has_complained
}
