// Creates all that's inside a show's folder, with that folder's group and permissions, so that the
// accounts that share the folder can use what's in it.
//
// Nothing can be created with a group, so each file and folder begins as a draft that nothing
// reads, and only gets its name once it has one. A kill in between then shuts nobody out.
import codec
import file_details
import io { Folder }
import unix { ProcessControl }

pub const drafts_name = "drafts"

// Creates an empty file in SHOW/drafts. Returns its path in the show's folder, and the open file.
pub fn new_draft(folder: Folder) -> (Text, io.File) {
  shared = file_details.metadata_of(folder)
  draft = "{drafts_name}/{unique_name()}"
  file = without_umask(() => folder.create_new(draft, replacing: none, mode: shared.mode & 0o666))
  give_group(folder, draft, shared.group)
  (draft, file)
}

// Creates an empty file, unless something has that name.
pub fn make_file(folder: Folder, name: Str) {
  if not folder.exists(name) { put_in_place(folder, new_draft(folder).0, name) }
}

// Creates a folder, unless something has that name.
pub fn make_folder(folder: Folder, name: Str) {
  if folder.exists(name) { return }
  shared = file_details.metadata_of(folder)
  draft = "{drafts_name}-{unique_name()}"  // SHOW/drafts may be the one that's missing.
  without_umask(() => folder.make_folders(draft, mode: shared.mode & 0o777, durable: false))
  give_group(folder, draft, shared.group)
  put_in_place(folder, draft, name)
}

fn unique_name() -> Text { codec.hex(Random.bytes(16)) }

// Setting the mode afterward would let a kill leave the wrong one, and for an account outside the
// group, would clear the setgid bit that a folder has inherited.
fn without_umask<R: Any>(create: fn() -> R fails io.Error) -> R {
  umask = ProcessControl.umask(0)
  created = create() catch cause {
    _ = ProcessControl.umask(umask)
    fail cause
  }

  _ = ProcessControl.umask(umask)
  created
}

// It goes without the group if the account isn't in it, a container has no number for it, or the
// disk has no groups.
fn give_group(folder: Folder, draft: Str, group: Int) {
  file_details.set_metadata(folder, draft, group: group) catch cause {
    if cause.reason is not :denied | :invalid | :unsupported { fail cause }
  }
}

// If another command has just made the same one, that one stays.
fn put_in_place(folder: Folder, draft: Str, name: Str) {
  folder.rename_new(draft, name) catch io.Error { reason: :exists, .. } {
    folder.remove(draft, durable: false)
  }
}
