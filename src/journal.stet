// The append-only logs in which the till and the stand-in each keep their history.
import error
import system
import server/wal

// `name` says whose journal it is, both in its files' names and in its errors.
pub type Journal { folder: Path, name: Literal, log: wal.BlockingLog }

// Passes each saved record to `replay`, which returns false if the record makes no sense. The log
// is created if it's missing, and stays locked against other processes.
pub fn Journal.open(folder: Path, name: Literal, replay: fn([u8]) -> Bool) -> Journal {
  claim if succeeds { last wal.BlockingLog.is_ok returned true }

  log = wal.open_blocking(folder, name, replay) catch e { fail explain(e, folder, name) }

  // The last run may have died before a sync, so what was replayed can't be acted on without this.
  if not log.is_ok() {
    fail error.other("the disk has no room to make the journal safe")
  }

  Journal { folder, name, log }
}

// The record is on disk once this returns.
pub fn Journal.append(edit self, record: [u8]) {
  @log.append(record) catch e { fail explain(e, @folder, @name) }
}

// Replays a journal without changing or locking it, so another process may have it open.
pub fn read(folder: Path, name: Literal, replay: fn([u8]) -> Bool) {
  wal.read(folder, name, replay) catch e { fail explain(e, folder, name) }
}

// Rewords a log's failure, to say which folder and whose journal it's about.
fn explain(e: error.Error, folder: Path, name: Literal) -> error.Error {
  why: error.Sentence = match e.cause {
    :missing => "is missing"
    :damaged => "is damaged. Keep {name}.0 and {name}.1 unchanged, and restore a backup"
    :busy => "is in use by another process"
    :unknown => "may be missing or damaged, and its last record may or may not have been saved"
    _ if system.fs_error_of(e) == :not_folder => "can't be there, since that is not a folder"
    else => return error.with_context(e, "{folder}: the {name}'s journal can't be used")
  }

  error.with_subject(error.failed("the {name}'s journal {why}", e.cause, :app), folder.display())
}
