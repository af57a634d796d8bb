// Opens and saves board.json, and knows whether our board is saved. Our board is "saved", and a
// file that something else put in its place is "kept".
import file_changes { PendingFile, SaveOptions }
import io
import ./board { Board }
import ./saved

pub const board_file = "board.json"

// A copy is made here and then renamed, so that a kept folder is never empty or half written.
const scratch_folder = ".keeping"
const scratch_file = ".keeping/board.json"

// How the board on the screen compares with the saves so far. It's part of the editor's state.
pub type Status {
  // The board that was last opened or saved, though something else may have replaced its file
  // since. It's none after a save has failed, since that may or may not have replaced the file.
  last_saved: Frozen<Board>?,
  was_changed: Bool = false,  // since it was opened, even if that was then undone
}

pub fn Status.new(opened: Frozen<Board>) -> Status { Status { last_saved: opened } }

// This has to see the board after every event, since the next one may undo a change.
pub fn Status.watch(edit self, ours: Board) { @was_changed = @was_changed or @needs_save(ours) }

// This goes by what the editor has done, and doesn't look at the disk.
pub fn Status.needs_save(self, ours: Board) -> Bool {
  not (@last_saved is some(last) and last.value == ours)
}

pub fn Status.has_failed(self) -> Bool { @last_saved is none }

// As the editor ends, a changed board also needs saving if its file has been removed or replaced,
// or can't be read.
pub fn Status.needs_last_save(self, folder: io.Folder, ours: Board) -> Bool {
  if @needs_save(ours) { return true }
  if not @was_changed { return false }
  found = folder.read(board_file) catch _ { return true }
  not Ledger.is_own(found)
}

// What this editor has done on the disk. It's apart from `Status`, since the editor's state is put
// back after a panic, and the disk isn't.
pub shared port Ledger = Entries {
  is_own,
  set_own,
  add_kept,
  all_kept,
  newly_kept,
  take_newly_kept,
}

pub type Entries {
  own: List<u8>? = none,        // what it last opened or wrote in board.json
  kept: List<Text> = [],        // the folders that it has kept files in
  newly_kept: List<Text> = [],  // those since a save last succeeded
}

pub fn Entries.new() -> Entries { Entries {} }

fn Entries.is_own(self, bytes: [u8]) -> Bool { @own == bytes }

fn Entries.set_own(edit self, bytes: [u8]) { @own = bytes }

fn Entries.add_kept(edit self, name: Str) {
  @kept.push_unique(name)
  @newly_kept.push_unique(name)
}

fn Entries.all_kept(self) -> List<Text> { @kept }

fn Entries.newly_kept(self) -> List<Text> { @newly_kept }

fn Entries.take_newly_kept(edit self) -> List<Text> { replace(edit @newly_kept, []) }

// The board in the folder, or a new one if there's no file.
pub fn load(folder: io.Folder) -> Board {
  // A file that's damaged or can't be read is never taken for a new board.
  claim if succeeds {
    saved.decode returned _ or io.Folder.read failed io.Error { reason: :missing, .. }
  }

  bytes = read_if_there(folder, board_file) else return Board.new()
  Ledger.set_own(bytes)
  saved.decode(bytes)
}

spec fn is_safe_to_replace() -> Bool {
  last read_if_there(_, name) returned found
    and name == board_file
    and if found is some(bytes) {
      Ledger.is_own(bytes) returned true or keep(_, bytes) returned _
    }
}

// Returns the folders in which this save, and those that failed just before it, have kept files.
pub fn save(folder: io.Folder, ours: Frozen<Board>, edit status: Status) -> List<Text> {
  // board.json is replaced only if what was last seen there is this editor's own, or has been kept.
  claim before PendingFile.commit_unsynced(_) { is_safe_to_replace() }
  claim before PendingFile.commit(_) { PendingFile.commit_unsynced returned _ }

  // Nothing else that it does can destroy a board.
  claim before io.Folder.save(_, name, _, _, _) { name == scratch_file }
  claim before io.Folder.rename_new(_, from, _, _, _) { from == scratch_folder }
  claim before io.Folder.remove_tree(_, name, _) { name == scratch_folder }
  claim never uses files except [
    file_changes.with_uncommitted_file_in,
    fill,
    PendingFile.commit_unsynced,
    PendingFile.commit,
    io.Folder.read,
    io.Folder.is_open_for_writing,
    io.Folder.make_folders,
    io.Folder.save,
    io.Folder.rename_new,
    io.Folder.remove_tree,
  ]

  status.last_saved = none
  bytes = saved.encode(ours.value).into_bytes()
  file_changes.with_uncommitted_file_in(folder, board_file, SaveOptions { mode: 0o666 }, draft => {
    fill(draft, bytes) catch reason { fail folder.error(board_file, reason) }

    // Nothing slow may come between these two, since a file that arrives then is lost.
    keep_others(folder)
    draft.commit_unsynced()

    // The file is this editor's now, even if its name can't be made durable.
    Ledger.set_own(bytes)
    draft.commit()
  })

  status.last_saved = ours
  Ledger.take_newly_kept()
}

fn fill(draft: PendingFile, bytes: [u8]) {
  draft.file.write_at(0, bytes)
  draft.file.sync()
}

// Keeping takes a while, so this looks again until board.json is safe to replace.
fn keep_others(folder: io.Folder) {
  var copied: List<u8>? = none
  loop {
    invariant if copied is some(bytes) { keep(_, bytes) returned _ }

    found = read_if_there(folder, board_file) else return
    if Ledger.is_own(found) or copied == found { return }
    keep(folder, found)
    copied = found
  }
}

fn read_if_there(folder: io.Folder, name: Str) -> List<u8>? {
  claim if succeeds {
    if result is some(bytes) {
      io.Folder.read(_, name, _) returned bytes
    } else {
      io.Folder.read(_, name, _) failed io.Error { reason: :missing, .. }
    }
  }

  folder.read(name) catch io.Error { reason: :missing, .. } { none }
}

fn keep(folder: io.Folder, found: [u8]) {
  // These very bytes were saved and their folder renamed, or else read back from an earlier copy.
  claim if succeeds {
    (io.Folder.save(_, _, found, _, _) returned _ and io.Folder.rename_new returned _)
      or any read_if_there(_, name) returned some(bytes) { name != board_file and bytes == found }
  }

  // The rest of a file that's still being copied in would go to one that has no name.
  if folder.is_open_for_writing(board_file) == true { fail folder.error(board_file, :busy) }

  name = earlier_copy(folder, found) else (make_copy(folder, found) catch e {
    folder.remove_tree(scratch_folder, durable: false) catch _ {}
    fail e
  })

  Ledger.add_kept(name)

  // This makes the name durable. `folder.sync()` won't do, as it fails for good once it has failed.
  folder.make_folders(name)
}

// A save that failed may have made a copy, and someone may have removed or changed it since.
fn earlier_copy(folder: io.Folder, bytes: [u8]) -> Text? {
  Ledger.newly_kept().first_where(name => read_if_there(folder, "{name}/{board_file}") == bytes)
}

// Returns the new folder's name, which isn't durable yet.
fn make_copy(folder: io.Folder, bytes: [u8]) -> Text {
  folder.make_folders(scratch_folder)
  folder.save(scratch_file, bytes)
  var number = 0
  loop {
    number += 1
    name = "kept-{number}"
    folder.rename_new(scratch_folder, name, durable: false) catch io.Error { reason: :exists, .. } {
      continue
    }

    return name
  }
}
