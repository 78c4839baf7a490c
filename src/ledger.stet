// A table's slots, each checked against a fingerprint of what was last written to it.
//
// A slot's own checksum can't show that the slot is current, since its older versions had good
// checksums too. So the fingerprints are kept apart from the slots, in a tree of ledger slots whose
// top is named by the table's header. The payload of a ledger slot is:
//
//   1 byte   'L'
//   1 byte   the level, which is 0 for a leaf
//   8 bytes  the number of the change that wrote it, so that no two of its versions are alike
//   a leaf   a 4-byte fingerprint for each of a run of slots
//   a branch for each child, its 8-byte slot id, or 0 if it has none yet, and its fingerprint
import bytes { Bytes }
import io
import xxh
import ./baseline { VersionMark }
import ./layout { Damaged, SlotId, SlotKind }
import ./slot_file { SlotFile }
import ./writing { Writer }

const head_size = 10
const fingerprint_size = 4
const link_size = 8 + fingerprint_size

// A reader forgets the nodes below the top once it has this many.
const max_nodes_for_reading = 64

// One version of a ledger slot.
pub data Link { id: SlotId, fingerprint: u32 }

pub Link is Bytes

// Where a node is in the tree. Each level's nodes are numbered from 0.
data Place { level: u8, index: Int }

// A node has no `id` until it's first saved.
type Node { id: SlotId?, payload: List<u8>, has_changed: Bool = false }

pub type Ledger {
  file: SlotFile,
  top: Place?,              // none for a reader of a table that has no ledger yet
  nodes: Map<Place, Node>,  // those that have been needed, which includes the top
  change_number: u64 = 0,

  // This goes by whether the table had a ledger when it was opened.
  version_mark: VersionMark,
}

pub fn open(take file: SlotFile, top: Link) -> Ledger {
  payload = file.view().read(top.id)
  if fingerprint(payload) != top.fingerprint {
    fail Damaged { problem: "its header and slot {top.id} are from different versions of it" }
  }

  place = Place { level: payload[1], index: 0 }
  change_number = payload.load_le64(2)
  nodes = Map.of_pairs([(place, Node { id: top.id, payload })])
  Ledger { file, top: place, nodes, change_number, version_mark: :header }
}

// Opens a table that has no ledger yet. A writer starts one, from the slots as they are.
pub fn start(take file: SlotFile, slot_count: SlotId) -> Ledger {
  // Starting a ledger makes the file longer, so this refuses a header from before that.
  file.view().check_file_not_longer(slot_count)

  var started = Ledger { file, top: none, nodes: Map(), version_mark: :write_time }
  if not started.file.is_draft() { return started }

  started.add_top(0)
  for id in 1..slot_count {
    started.record(id, fingerprint(started.file.view().read(id)))
  }

  started
}

// Starts the ledger of a table that has no slots yet, and is to take this one's place.
pub fn Ledger.successor(self, take file: SlotFile) -> Ledger {
  var started = Ledger {
    file,
    top: none,
    nodes: Map(),
    change_number: @change_number,
    version_mark: @version_mark,
  }

  started.add_top(0)
  started
}

// Returns the slot's payload, with the zeros after it.
pub fn Ledger.read(edit self, id: SlotId) -> List<u8> {
  if @nodes.size >= max_nodes_for_reading and not @file.is_draft() {
    top = @top
    @nodes.retain((place, _) => place == top)
  }

  payload = @file.view().read(id)
  if @top is not none and @recorded(id) != fingerprint(payload) { fail out_of_date(id) }
  payload
}

pub fn Ledger.write(edit self, id: SlotId, payload: [u8]) {
  @file.write(id, payload)
  var padded = copy payload
  padded.grow_to(@payload_size(), 0)
  @record(id, fingerprint(padded))
}

// Writes the nodes that have changed, with new ones at the end of the file, and returns the link
// for the header. The top is always written, so that no older header agrees with it.
pub fn Ledger.save(edit self, edit slot_count: SlotId) -> Link {
  top = @top else panic("a writer has a ledger")
  @change_number += 1
  for level in 0..top.level {
    for place in @nodes.keys().filter(place => place.level == level and @nodes[place].has_changed) {
      link = @save_node(place, edit slot_count)
      (parent, at) = @link_position(place)
      edit branch = @nodes[parent]
      branch.payload.store_le64(at, u64(link.id))
      branch.payload.store_le32(at + 8, link.fingerprint)
      branch.has_changed = true
    }
  }

  @save_node(top, edit slot_count)
}

// The header has to have the link that `save` returned. See `Writer.commit` for the result.
pub fn Ledger.commit(take self, writer: Writer, header: [u8]) -> io.Error? {
  var draft = take @file
  draft.write_header(header)
  writer.commit(draft.into_draft(), @version_mark)
}

pub fn Ledger.discard(take self, writer: Writer) {
  writer.discard((take @file).into_draft(), @version_mark)
}

pub fn Ledger.make_way(edit self) { @file.make_way() }

pub fn Ledger.check_file_size(self, slot_count: SlotId) { @file.view().check_file_size(slot_count) }

pub fn Ledger.check_file_not_longer(self, slot_count: SlotId) {
  @file.view().check_file_not_longer(slot_count)
}

// Returns the slots that the ledger itself takes up. It reads them all, so it fails if one is
// damaged.
pub fn Ledger.ledger_slots(edit self, slot_count: SlotId) -> List<SlotId> {
  for id in 0..slot_count by @leaf_width() { _ = @recorded(id) }
  @nodes.filter_map((_, node) => node.id)
}

// This isn't a CRC, since values that end with their own CRC would all have the same one.
fn fingerprint(payload: [u8]) -> u32 { u32.wrap(xxh.xxh64(payload)) }

fn out_of_date(id: SlotId) -> Damaged {
  Damaged { problem: "slot {id} isn't the version that was last written" }
}

fn Ledger.recorded(edit self, id: SlotId) -> u32? {
  (leaf, at) = @fingerprint_position(id)
  if not @is_under_top(leaf) { return none }
  @load(leaf)
  @nodes[leaf].payload.load_le32(at)
}

fn Ledger.record(edit self, id: SlotId, written: u32) {
  (leaf, at) = @fingerprint_position(id)
  while not @is_under_top(leaf) {
    old_top = @top else panic("a writer has a ledger")
    @nodes[old_top].has_changed = true  // Saving it is what links the new top to it.
    @add_top(old_top.level + 1)
  }

  @load(leaf)
  edit node = @nodes[leaf]
  node.payload.store_le32(at, written)
  node.has_changed = true
}

fn Ledger.add_top(edit self, level: u8) {
  top = Place { level, index: 0 }
  @nodes[top] = @empty_node(level)
  @top = top
}

// The place has to be under the top.
fn Ledger.load(edit self, place: Place) fails Damaged | io.Error {
  if @nodes.has(place) { return }
  (parent, at) = @link_position(place)
  @load(parent)

  id = SlotId.of(@nodes[parent].payload.load_le64(at))
    else fail Damaged { problem: "its ledger names an impossible slot" }
  if id == 0 {
    @nodes[place] = @empty_node(place.level)
    return
  }

  payload = @file.view().read(id)
  if fingerprint(payload) != @nodes[parent].payload.load_le32(at + 8) { fail out_of_date(id) }
  @nodes[place] = Node { id, payload }
}

fn Ledger.save_node(edit self, place: Place, edit slot_count: SlotId) -> Link {
  edit node = @nodes[place]
  id = node.id else slot_count
  if node.id is none { slot_count += 1 }

  node.payload.store_le64(2, @change_number)
  @file.write(id, node.payload)
  (node.id, node.has_changed) = (id, false)
  Link { id, fingerprint: fingerprint(node.payload) }
}

fn Ledger.empty_node(self, level: u8) -> Node {
  var payload: List<u8> = [SlotKind.ledger.mark, level]
  payload.grow_to(@payload_size(), 0)
  Node { id: none, payload }
}

fn Ledger.is_under_top(self, leaf: Place) -> Bool {
  top = @top else return false
  var index = leaf.index
  for _ in 0..top.level { index /= @branch_width() }
  index == 0
}

// Returns the leaf that has the slot's fingerprint, and where in its payload that is.
fn Ledger.fingerprint_position(self, id: SlotId) -> (Place, Int) {
  width = @leaf_width()
  (Place { level: 0, index: id / width }, head_size + id % width * fingerprint_size)
}

// Returns the node's parent, and where in that one's payload the link to the node is.
fn Ledger.link_position(self, child: Place) -> (Place, Int) {
  width = @branch_width()
  parent = Place { level: child.level + 1, index: child.index / width }
  (parent, head_size + child.index % width * link_size)
}

fn Ledger.payload_size(self) -> Int { @file.slot_size() - layout.checksum_size }

fn Ledger.leaf_width(self) -> Int { (@payload_size() - head_size) / fingerprint_size }

fn Ledger.branch_width(self) -> Int { (@payload_size() - head_size) / link_size }
