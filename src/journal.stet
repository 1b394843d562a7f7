// Opens the append-only logs in which the till and the stand-in each keep their history.
import error
import server/wal

// Passes each saved record to `replay`, which returns false if the record makes no sense. The log
// is created if it's missing, and stays locked against other processes.
pub fn open(folder: Path, name: Str, replay: fn([u8]) -> Bool) -> wal.BlockingLog {
  claim if succeeds { last wal.BlockingLog.is_ok returned true }

  log = wal.open_blocking(folder, name, replay)

  // The last run may have died before a sync, so what was replayed can't be acted on without this.
  if not log.is_ok() {
    fail error.other("the disk has no room to make the journal safe")
  }

  log
}
