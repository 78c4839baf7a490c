// Finishes a change that was committed to a journal, but didn't all reach the table's file.
import io
import ./baseline { Baseline }
import ./drafts
import ./journal { Journal }
import ./locks { keeps_readers_out, lock_out_readers }
import ./table_file { open_journal }
import ./table_paths { Paths }

// Returns the table's file as it is once it has no journal. The caller has to have locked out other
// writers.
pub fn finish_any_journal(paths: Paths, file: io.File, wait: Duration) -> Baseline {
  // A table is never changed under a reader.
  claim before Journal.apply(_, _, applied_to) { keeps_readers_out(applied_to) }

  // Nor is it changed by a journal that isn't its own.
  claim before Journal.apply(_, _, _) { last Journal.is_for returned true }

  // Nor if its file was touched during the wait for readers.
  claim before Journal.apply(_, _, _) { Baseline.check returned _ }
  claim before Baseline.check(_, _) { lock_out_readers returned _ }

  // A power cut can't take away a journal that has been partly applied.
  claim before Journal.apply(_, path, _) { io.sync_parent(path) returned _ }

  found = Baseline(paths.slots, file)
  if open_journal(paths.journal, file) is none { return found }

  // Readers only see that a writer is waiting for them if it has a draft to lock.
  (_, blank) = drafts.make(paths)
  {
    lock_out_readers(paths, file, wait)

    // A journal goes by the header to tell which version it's for, with or without a ledger.
    found.check(:header)
  } catch e {
    drafts.remove_by_identity(blank) catch _ {}
    fail e
  }

  // Whoever restores a backup removes the journal, and may have done so during that wait.
  if open_journal(paths.journal, file) is some(unfinished) {
    io.sync_parent(paths.journal)  // Its writer may have been killed before doing this.
    unfinished.apply(paths.journal, file)
  }

  file.unlock()
  Baseline(paths.slots, file)
}
