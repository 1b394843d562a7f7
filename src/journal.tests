// Lets go of a journal as its process would by ending, so that a test can open it again.
pub fn release(journal: Journal) { wal.ended(journal.log) }
