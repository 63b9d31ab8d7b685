// A store's folder, held open. Its path may come to lead to another store, so a command finds the
// folder once, and reaches each file through this.
import file_changes
import file_details
import io

pub type StoreFolder { pub readonly held: io.Folder, pub readonly path: Path }

pub table StoreFile | file_name: Str {
  pages             | "pages.db"
  log               | "pages.log"
}

pub data Moved { name: Text }

pub Moved is Shown {
  fn text(self) -> LogLine { "{@name} was moved or replaced while it was in use" }
}

pub fn open(path: Path) -> StoreFolder { StoreFolder { held: io.Folder.open_to_edit(path), path } }

// Fails unless the folder's path still leads to it.
pub fn StoreFolder.check_path(self) {
  if not is_same(io.stat(@path), @held.stat()) { fail Moved { name: @held.name } }
}

// Fails unless this open file is still the store's. A write to it needs this before, since it may
// be in another store by now, and after its sync, since a copy that has taken its name may lack
// that.
pub fn StoreFolder.check_file(self, which: StoreFile, file: io.File) {
  if not is_same(@held.stat(@resolve(which)), file.stat()) { fail Moved { name: file.name } }
}

fn is_same(found: io.Stat?, held: io.Stat?) -> Bool {
  found is some(first) and held is some(second) and first.is_same_file(second)
}

// It's 0 once the file has been deleted or replaced, and a move doesn't change it.
pub fn name_count(file: io.File) -> Int { file_details.metadata_of(file).links }

// Some disks, such as NFS, keep a hidden name for a deleted file while it's open.
pub fn StoreFolder.shows_deletions(self) -> Bool {
  name_count(file_changes.create_unnamed(@path)) == 0
}

pub fn StoreFolder.path_of(self, which: StoreFile) -> Path {
  match which {
    :pages => "{@path}/pages.db"
    :log => "{@path}/pages.log"
  }
}

// Returns where in the folder a file really is, since its name may be a link.
pub fn StoreFolder.resolve(self, which: StoreFile) -> Text {
  claim if succeeds { io.real_path called or result == which.file_name }

  if @held.stat(which.file_name)?.kind is not some(:link) { return which.file_name }

  target = io.real_path(@path_of(which))
  target.strip_prefix("{io.real_path(@path)}/") else fail @held.error(which.file_name, :denied)
}

// The file keeps its own name, even if that's a link.
pub fn StoreFolder.open_file(self, which: StoreFile) -> io.File {
  claim if succeeds { result.name == @held.name_of(which.file_name) }
  claim before io.Folder.open_to_write(_, place, _, _, _) {
    last StoreFolder.resolve(_, asked) returned found and asked == which and found == place
  }

  opened = @held.open_to_write(@resolve(which), create: false)
  io.File.of(opened.into_handle(), @held.name_of(which.file_name))
}
