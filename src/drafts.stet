// Makes and removes a table's draft.
//
// Where there's no table, a file of that name may be someone's own. So there are two ways to remove
// a draft, and nothing else removes one:
//
//   by name      for whoever has the writers' lock, and has seen the table since taking it. No other
//                writer has a draft then, so the file is either the caller's or a leftover.
//   by identity  for a change that has failed, perhaps because its table has gone. It removes only
//                the very file that it made.
import io
import ./table_paths { Paths }

// A draft that this command made. It's found again by its folder, which may have been renamed.
pub type OwnDraft { folder: io.Folder, name: Text, stat: io.Stat }

// Makes an empty draft with the permissions of the table's file. The caller has to be entitled to
// remove a draft by name, since this takes the place of any leftover.
pub fn make(paths: Paths) -> (io.File, OwnDraft) {
  remove_by_name(paths)
  file = io.create_new(paths.draft, replacing: paths.slots)
  stat = file.stat()
  (file, OwnDraft { folder: io.Folder.open_to_edit(paths.store), name: paths.draft_name, stat })
}

pub fn remove_by_name(paths: Paths) { io.remove(paths.draft, durable: false) }

pub fn remove_by_identity(own: OwnDraft) {
  if own.folder.stat(own.name) is some(found) and found.is_same_file(own.stat) {
    own.folder.remove(own.name, durable: false)
  }
}
