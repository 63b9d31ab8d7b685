// Creates, finds and opens a store, which is a data file and its log in one folder.
import io
import ./data_file { DataFile }
import ./log
import ./manifest { Manifest, PageCount }
import ./store_folder { StoreFile, StoreFolder }

pub type StoreError = missing | exists | in_use

pub StoreError is Shown {
  fn text(self) -> LogLine {
    match self {
      :missing => "there's no store in that folder"
      :exists => "that folder already has a store"
      :in_use => "the store is in use"
    }
  }
}

fn lock_folder(folder: StoreFolder) -> io.Lock {
  folder.held.lock(0s) catch e {
    if e.reason is :busy { fail StoreError.in_use }
    fail e
  }
}

// A store whose data file has gone is still a store, since its log may have the only copy of some
// orders. But a `create` that was interrupted leaves a log too, which has none.
fn has_store(folder: StoreFolder) -> Bool {
  if folder.held.exists(StoreFile.pages.file_name) { return true }

  found = log.read(folder) catch io.Error { reason: :missing, .. } { return false }
  contents = log.parse(found) catch log.LogDamaged {} { return true }
  not contents.is_bare or contents.head.next_number > 1
}

pub fn create(path: Path, page_count: PageCount) {
  io.make_folders(path)
  folder = store_folder.open(path)
  _lock = lock_folder(folder)
  if has_store(folder) { fail StoreError.exists }

  // The data file comes last, since the store exists as soon as that does.
  head = log.Head { generation: log.new_generation(), manifest: Manifest { page_count } }
  _ = log.replace(folder, head, Map())
  data_file.create(folder, page_count)
}

// Fails unless there's a store at this path. It isn't locked or changed.
pub fn find(path: Path) -> StoreFolder {
  folder = store_folder.open(path) catch io.Error { reason: :missing | :not_folder, .. } {
    fail StoreError.missing
  }

  if not has_store(folder) { fail StoreError.missing }
  folder
}

// A store as its last process left it. Other processes are kept out until `lock` is dropped.
pub data Opened { lock: io.Lock, contents: log.Contents, file: DataFile }

// Changes nothing, except to clear away a killed process's temporary files.
pub fn open(folder: StoreFolder) -> Opened {
  claim if succeeds {
    last log.parse returned parsed and identical(result.contents, parsed)
  }

  lock = lock_folder(folder)
  folder.remove_temps()
  contents = log.parse(log.read(folder))
  file = data_file.open(folder, contents.head.manifest)

  Opened { lock, contents, file }
}

// Opens the log that `open` found, for a command that will save a recovery.
pub fn open_writer(folder: StoreFolder, contents: log.Contents) -> log.Writer {
  // A killed process may have replaced the log without making its name durable.
  folder.held.sync()
  log.open(folder, contents.head.generation, contents.size)
}
