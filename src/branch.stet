// One branch's folder. The branch's own system writes there too, so no link in it is followed.
//
//     current                   the label of the list that the branch should use
//     lists/LABEL.csv           that list
//     receipts/LABEL.accepted   written by the branch
//     receipts/LABEL.rejected   written by the branch, with its reason on the first line
import file_details
import file_trees
import io
import printf
import sha256 { Sha256 }
import ./place { FolderId, Place }
import ./rollout { Receipt, Verdict }
import ./version { Version }

const pointer_name = "current"

// This is much longer than any label.
const max_pointer_bytes = 256

// This much of a reason is kept for the status file.
const max_reason_bytes = 200

pub data Branch { name: Text, branches: Path, folder: Path }

// What was in a branch's folder. It's a mount if its receipts aren't on the same disk as BRANCHES.
pub data Sighting { place: Place, is_mount: Bool, pointer: Pointer, receipts: List<Receipt> }

// What `current` said, and whether the list that it names was there.
pub type Pointer = readable(held: Version?, has_list: Bool) | unreadable(reason: Text)

// What tidying has to leave in a branch's folder. A receipt that could still count stays, since it
// may not have been heard yet.
pub data Needs {
  // These lists stay, with their receipts.
  lists: List<Version>,
  // So does every receipt for a version after this one.
  retired: Size,
  // A rejection of these retired versions would still count.
  rejectable: List<Version> = [],
  // So would an acceptance of these, which then needs the branch's copy of its list.
  awaited: List<Version> = [],
}

pub fn Branch.new(branches: Path, name: Str) -> Branch {
  Branch { name, branches, folder: "{branches}/{name}" }
}

pub fn Branch.receipts_folder(self) -> Path { "{@folder}/receipts" }

// Fails unless receipts/ is there. The watcher never makes that folder, so the empty mount point of
// a branch that's offline isn't taken for the branch. Trouble with any other file mustn't make it
// fail, or a rejection would go unheard.
pub fn Branch.look(self) -> Sighting {
  claim if succeeds {
    every receipt in result.receipts { receipt.branch == @name }
  }

  folder = io.Folder.open_to_read(@folder)
  receipts = folder.list_names("receipts").filter_map(name => @read_receipt(folder, name))
  found = @locate(folder)
  is_mount = io.stat(@branches)?.device != found.id.device
  Sighting { place: found, is_mount, pointer: read_pointer(folder), receipts }
}

pub fn Branch.pointer(self) -> Pointer { read_pointer(io.Folder.open_to_read(@folder)) }

fn Branch.locate(self, folder: io.Folder) -> Place {
  stat = folder.stat("receipts") else fail folder.error("receipts", :missing)
  Place { real_name: @real_name(), id: FolderId { device: stat.device, inode: stat.inode } }
}

// Resolving a name takes many system calls, so that's only done for a link.
fn Branch.real_name(self) -> Text {
  if file_details.metadata(@folder, follow: false)?.kind != :link { return @name }
  file_details.resolve_inside_text(@branches, @name, :follow)
}

// The list is on the disk before `current` names it.
pub fn Branch.deliver(self, due: Version, prices: [u8]) {
  claim before point_to(_, named) { named == due and place_list(_, due, prices) returned _ }
  claim if succeeds { point_to returned _ }
  claim never uses files except [
    files.read,
    io.Folder.open_to_edit,
    io.Folder.subfolder,
    place_list,
    point_to,
  ]

  folder = io.Folder.open_to_edit(@folder)

  // The branch may have gone offline since it was looked at.
  _ = folder.subfolder("receipts")
  place_list(folder, due, prices)
  point_to(folder, due)
}

// This is for a list that the head office has lost. Returns false if the branch has no whole copy.
pub fn Branch.point_to_own_copy(self, due: Version) -> Bool {
  claim before point_to(_, named) {
    named == due and has_whole_copy(_, due) returned true and io.Folder.sync(_, "lists") returned _
  }

  claim if succeeds and result { point_to returned _ }

  folder = io.Folder.open_to_edit(@folder)
  if not has_whole_copy(folder, due) { return false }
  folder.sync("lists")
  point_to(folder, due)
  true
}

// Returns none if the branch has no whole copy.
pub fn Branch.read_own_copy(self, list: Version) -> List<u8>? {
  claim if succeeds and result is some(prices) { version.checksum_of(prices) == list.checksum }

  // It's checked before it's read too, since a file that isn't the list could be of any size.
  folder = io.Folder.open_to_read(@folder)
  if not has_whole_copy(folder, list) { return none }
  prices = folder.read(list_path(list))
  if version.checksum_of(prices) == list.checksum { prices } else { none }
}

pub fn Branch.take_list_away(self) { io.Folder.open_to_edit(@folder).remove(pointer_name) }

// Removes the lists that aren't needed, and their receipts once the ledger has retired them. Files
// with other names are the branch's own.
pub fn Branch.tidy(self, needs: Needs) {
  folder = io.Folder.open_to_edit(@folder)
  receipts = folder.list_names("receipts")
  kept = needs.lists + receipts.filter_map(name => {
    (named, "accepted") = split_name(name) else return none
    if needs.awaited.has(named) and has_whole_copy(folder, named) { named } else { none }
  })

  for name in folder.list_names("lists") {
    is_stale = split_name(name) is some((named, "csv")) and not kept.has(named)
    if is_stale or file_trees.is_unfinished(name) { folder.remove("lists/{name}", durable: false) }
  }

  for name in receipts {
    (named, ending) = split_name(name) else continue
    is_spent = ending == "accepted" or (ending == "rejected" and not needs.rejectable.has(named))
    if is_spent and named.number <= needs.retired and not kept.has(named) {
      folder.remove("receipts/{name}", durable: false)
    }
  }
}

// Splits a name such as LABEL.csv.
fn split_name(file_name: Str) -> (Version, Str)? {
  (label, ending) = file_name.cut_last('.')
  (try Version.from_label(label), try ending)
}

fn list_path(list: Version) -> Text { "lists/{list.label()}.csv" }

fn place_list(folder: io.Folder, due: Version, prices: [u8]) {
  claim if succeeds {
    io.Folder.save(_, list_path(due), prices, _, true) returned _
      or (holds_exactly(_, list_path(due), prices) returned true
        and io.Folder.sync(_, "lists") returned _)
  }

  // A rollback usually finds its list still there, so it needs no room for another copy.
  if holds_exactly(folder, list_path(due), prices) { return folder.sync("lists") }
  folder.make_folders("lists")
  folder.save(list_path(due), prices)
}

fn holds_exactly(folder: io.Folder, path: Str, prices: [u8]) -> Bool {
  if folder.stat(path)?.size != prices.size { return false }
  var at = 0, is_same = true
  folder.open(path).read_with(piece => {
    is_same = is_same and prices.slice(at, at + piece.size) == piece
    at += piece.size
  })

  is_same and at == prices.size
}

fn has_whole_copy(folder: io.Folder, list: Version) -> Bool {
  if not folder.exists(list_path(list)) { return false }
  var hash = Sha256.new()
  folder.open(list_path(list)).read_with(piece => hash.add(piece))
  version.checksum_from(hash.digest()) == list.checksum
}

fn point_to(folder: io.Folder, due: Version) { folder.save(pointer_name, "{due.label()}\n") }

// A pointer that's damaged names nothing, so it gets written again.
fn read_pointer(folder: io.Folder) -> Pointer {
  text = folder.read_text(pointer_name, max_pointer_bytes) catch e {
    if e.reason is not :missing | :too_large | :not_utf8 { return :unreadable(e.unquoted()) }
    ""
  }

  held = Version.from_label(text.trim()) else return :readable(none, false)

  // A list that can't be looked at is sent again, and that delivery reports what's wrong.
  :readable(held, folder.exists(list_path(held)) catch _ { false })
}

// Returns none for any other file, such as a receipt that still has a temporary name.
fn Branch.read_receipt(self, folder: io.Folder, file_name: Str) -> Receipt? {
  (named, ending) = try split_name(file_name)
  verdict: Verdict = match ending {
    "accepted" => :accepted
    "rejected" => :rejected(read_reason(folder, "receipts/{file_name}"))
    else => return none
  }

  Receipt { branch: @name, version: named, verdict }
}

// A rejection counts even if its reason can't be read.
fn read_reason(folder: io.Folder, path: Str) -> Text {
  var start = List<u8>()
  folder.open(path).read_with(max_bytes: max_reason_bytes, piece => start.extend(piece)) catch e {
    return "the reason can't be read: {e.reason}"
  }

  (first_line, _) = start.trim_partial_char().cut('\n')
  printf.replace_control_chars(first_line.trim().utf8_lossy())
}
