// A table's file as a change found it. Locks don't stop cp, mv, rm or ln, so a change has to look
// again before it saves anything.
import file_details
import io

// This covers the header, and the whole of a new table, at the largest size of slot.
const head_size = 64 << 10

pub table Hazard | message: Str {
  gone           | "was removed or renamed"
  replaced       | "was replaced"
  overwritten    | "was overwritten"
  several_names  | "has more than one name"
  symbolic_link  | "is a symbolic link"
}

// What tells two versions of a table apart.
pub type VersionMark =
  | header      // one that names a ledger is unlike that of any other version
  | write_time  // with no ledger, two versions can have the same header, so this counts too

pub type Baseline { path: Path, stat: io.Stat, head: List<u8> }

// `file` has to have been opened at `path`.
pub fn Baseline.new(path: Path, file: io.File) -> Baseline {
  stat = file.stat()
  check_name(path, stat)
  Baseline { path, stat, head: read_head(file) }
}

// Fails unless the path still names the same file, which holds the same version of the table.
pub fn Baseline.check(self, mark: VersionMark) {
  check_name(@path, @stat)
  file = io.open(@path)
  (head, now) = (read_head(file), file.stat())
  may_differ_past_head =
    mark is :write_time and now.size > head_size and now.modified != @stat.modified
  if head != @head or now.size != @stat.size or may_differ_past_head { fail Hazard.overwritten }
}

// Locks and journals go by name, so a file that has two would take two writers at once.
pub fn check_name(path: Path, opened: io.Stat) {
  named = file_details.metadata(path, follow: false) else fail Hazard.gone
  if named.kind is :link { fail Hazard.symbolic_link }
  if (named.device, named.inode) != (opened.device, opened.inode) { fail Hazard.replaced }
  if named.links > 1 { fail Hazard.several_names }
}

fn read_head(file: io.File) -> List<u8> {
  var head = List.filled(min(file.size(), head_size), u8(0))
  size = file.read_at(0, edit head)
  head.truncate(size)
  head
}
