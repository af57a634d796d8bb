// Replaces board.json, and first keeps any file that something else has put there.
import file_changes { PendingFile, SaveOptions }
import io

pub const board_file = "board.json"

// A copy is made here and then renamed, so that a kept folder is never empty or half written.
const scratch_folder = ".keeping"
const scratch_file = ".keeping/board.json"

// What this editor has done on the disk. It's apart from the editor's state, since that is put back
// after a panic, and the disk isn't.
pub shared port Ledger = Entries {
  is_own,
  set_own,
  add_kept,
  all_kept,
  newly_kept,
  take_newly_kept,
}

pub type Entries {
  own: List<u8>? = none,    // what it last opened or wrote in board.json
  kept: List<Text> = [],    // the folders that it has kept files in
  recent: List<Text> = [],  // those since a save last succeeded
}

pub fn Entries.new() -> Entries { Entries {} }

fn Entries.is_own(self, bytes: [u8]) -> Bool { @own == bytes }

fn Entries.set_own(edit self, bytes: [u8]) { @own = bytes }

fn Entries.add_kept(edit self, name: Str) {
  @kept.push_unique(name)
  @recent.push_unique(name)
}

fn Entries.all_kept(self) -> List<Text> { @kept }

fn Entries.newly_kept(self) -> List<Text> { @recent }

fn Entries.take_newly_kept(edit self) -> List<Text> { replace(edit @recent, []) }

spec fn is_safe_to_replace() -> Bool {
  last read_if_there(_, name) returned found
    and name == board_file
    and if found is some(bytes) {
      Ledger.is_own(bytes) returned true or keep(_, bytes) returned _
    }
}

// Returns the folders in which this save, and those that failed just before it, have kept files.
pub fn save(folder: io.Folder, bytes: [u8]) -> List<Text> {
  // board.json is replaced only if what was last seen there is this editor's own, or has been kept.
  claim before PendingFile.commit_unsynced(_) { is_safe_to_replace() }
  claim before PendingFile.commit(_) { PendingFile.commit_unsynced returned _ }

  // Nothing else that it does can destroy a board.
  claim before io.Folder.save(_, name, _, _, _) { name == scratch_file }
  claim before io.Folder.rename_new(_, from, _, _, _) { from == scratch_folder }
  claim before io.Folder.remove_tree(_, name, _) { name == scratch_folder }
  claim never uses files except [
    file_changes.with_uncommitted_file_in,
    fill,
    PendingFile.commit_unsynced,
    PendingFile.commit,
    io.Folder.read,
    io.Folder.is_open_for_writing,
    io.Folder.make_folders,
    io.Folder.save,
    io.Folder.rename_new,
    io.Folder.remove_tree,
  ]

  file_changes.with_uncommitted_file_in(folder, board_file, SaveOptions { mode: 0o666 }, draft => {
    fill(draft, bytes) catch reason { fail folder.error(board_file, reason) }

    // Nothing slow may come between these two, since a file that arrives then is lost.
    keep_others(folder)
    draft.commit_unsynced()

    // The file is this editor's now, even if its name can't be made durable.
    Ledger.set_own(bytes)
    draft.commit()
  })

  Ledger.take_newly_kept()
}

// Whether board.json is there, can be read, and is what this editor last opened or wrote.
pub fn is_intact(folder: io.Folder) -> Bool {
  found = folder.read(board_file) catch _ { return false }
  Ledger.is_own(found)
}

fn fill(draft: PendingFile, bytes: [u8]) {
  draft.file.write_at(0, bytes)
  draft.file.sync()
}

// Keeping takes a while, so this looks again until board.json is safe to replace.
fn keep_others(folder: io.Folder) {
  var copied: List<u8>? = none
  loop {
    invariant if copied is some(bytes) { keep(_, bytes) returned _ }

    found = read_if_there(folder, board_file) else return
    if Ledger.is_own(found) or copied == found { return }
    keep(folder, found)
    copied = found
  }
}

fn read_if_there(folder: io.Folder, name: Str) -> List<u8>? {
  claim if succeeds {
    if result is some(bytes) {
      io.Folder.read(_, name, _) returned bytes
    } else {
      io.Folder.read(_, name, _) failed io.Error { reason: :missing, .. }
    }
  }

  folder.read(name) catch io.Error { reason: :missing, .. } { none }
}

fn keep(folder: io.Folder, found: [u8]) {
  // These very bytes were saved and their folder renamed, or else read back from an earlier copy.
  claim if succeeds {
    (io.Folder.save(_, _, found, _, _) returned _ and io.Folder.rename_new returned _)
      or any read_if_there(_, name) returned some(bytes) { name != board_file and bytes == found }
  }

  // The rest of a file that's still being copied in would go to one that has no name.
  if folder.is_open_for_writing(board_file) == true { fail folder.error(board_file, :busy) }

  name = earlier_copy(folder, found) else (make_copy(folder, found) catch e {
    folder.remove_tree(scratch_folder, durable: false) catch _ {}
    fail e
  })

  Ledger.add_kept(name)

  // This makes the name durable. `folder.sync()` won't do, as it fails for good once it has failed.
  folder.make_folders(name)
}

// A save that failed may have made a copy, and someone may have removed or changed it since.
fn earlier_copy(folder: io.Folder, bytes: [u8]) -> Text? {
  Ledger.newly_kept().first_where(name => read_if_there(folder, "{name}/{board_file}") == bytes)
}

// Returns the new folder's name, which isn't durable yet.
fn make_copy(folder: io.Folder, bytes: [u8]) -> Text {
  folder.make_folders(scratch_folder)
  folder.save(scratch_file, bytes)
  var number = 0
  loop {
    number += 1
    name = "kept-{number}"
    folder.rename_new(scratch_folder, name, durable: false) catch io.Error { reason: :exists, .. } {
      continue
    }

    return name
  }
}
