// A store's folder, held open, and the checks that its files are still in it.
//
// The folder's path may come to lead to another store, so a command finds the folder once, and then
// reads and writes the store's files through `held`. A few calls of the library only take a path.
// Each use of `path` says why it's needed, and why it can't harm another store. If the path leads
// nowhere by then, such a call fails.
import file_changes
import file_details
import io

pub type StoreFolder { pub readonly held: io.Folder, path: Path }

pub table StoreFile | file_name: Str {
  pages             | "pages.db"
  log               | "pages.log"
}

pub data Moved { name: Text }

pub Moved is Shown {
  fn text(self) -> LogLine { "{@name} was moved or replaced while it was in use" }
}

pub fn open(path: Path) -> StoreFolder { StoreFolder { held: io.Folder.open_to_edit(path), path } }

// The file keeps its own name, even if that's a link.
pub fn StoreFolder.open_file(self, which: StoreFile) -> io.File {
  claim if succeeds { result.name == @held.name_of(which.file_name) }
  claim before io.Folder.open_to_write(_, place, _, _, _) {
    last StoreFolder.resolve(_, asked) returned found and asked == which and found == place
  }

  opened = @held.open_to_write(@resolve(which), create: false)
  io.File.of(opened.into_handle(), @held.name_of(which.file_name))
}

// Returns where in the folder a file really is, since its name may be a link.
pub fn StoreFolder.resolve(self, which: StoreFile) -> Text {
  claim if succeeds { io.real_path called or result == which.file_name }

  name = which.file_name
  if @held.stat(name)?.kind is not some(:link) { return name }

  // A held folder follows no links, so this goes by the path. The answer is only used in `held`.
  target = io.real_path(@path_of(which))
  target.strip_prefix("{io.real_path(@path)}/") else fail @held.error(name, :denied)
}

// This may lead to another store's file, so whatever writes there has to call `check_path`.
pub fn StoreFolder.path_of(self, which: StoreFile) -> Path {
  // The names can't come from the table: an interpolated name counts as outside data, and then a
  // link such as ../shop/data is refused. A test keeps the two spellings the same.
  match which {
    :pages => "{@path}/pages.db"
    :log => "{@path}/pages.log"
  }
}

// Fails unless the folder's path still leads to it.
pub fn StoreFolder.check_path(self) {
  if not is_same(io.stat(@path), @held.stat()) { fail Moved { name: @held.name } }
}

// Fails unless this open file is still the store's. A write to it needs this before, since it may
// be in another store by now, and after its sync, since a copy that has taken its name may lack
// that.
pub fn StoreFolder.check_in_place(self, which: StoreFile, file: io.File) {
  claim if succeeds {
    last StoreFolder.resolve(_, asked) returned place
      and asked == which
      and last io.Folder.stat(folder, name) returned found
      and identical(folder, @held)
      and name == place
      and last io.File.stat(checked) returned opened
      and identical(checked, file)
      and found is some(named)
      and named.is_same_file(opened)
  }

  if not is_same(@held.stat(@resolve(which)), file.stat()) { fail Moved { name: file.name } }
}

// Whether this open file has passed that check, as this store's file of this kind.
pub spec fn StoreFolder.saw_in_place(self, which: StoreFile, file: io.File) -> Bool {
  any StoreFolder.check_in_place(folder, asked, checked) returned _ {
    identical(folder, self) and asked == which and identical(checked, file)
  }
}

fn is_same(found: io.Stat?, held: io.Stat?) -> Bool {
  found is some(first) and held is some(second) and first.is_same_file(second)
}

// Returns how many names an open file has, in any folder. It loses one when it's deleted or
// replaced, and none when it's moved.
pub fn name_count(file: io.File) -> Int { file_details.metadata_of(file).links }

// Whether the disk counts names in that way. Some, such as NFS, keep a hidden name for a deleted
// file while it's open.
pub fn StoreFolder.shows_deletions(self) -> Bool {
  // A file with no name can only be made by a path. It leaves nothing in the folder that it finds.
  name_count(file_changes.create_unnamed(@path)) == 0
}

// Clears away a killed process's temporary files. The library only does that by a path. If another
// store is there now, it loses only temporary files that nothing is using.
pub fn StoreFolder.remove_temps(self) { _ = file_changes.remove_temps(@path) }
