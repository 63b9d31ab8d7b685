// A store as `dump` and `dropped` see it.
//
// A wrong log can fit every page that it uses, and then a recovery would spoil those. So these
// commands only save one if the rest of the data file fits too. If it doesn't, the log may still be
// right, as when the disk has lost a write, so its orders are replayed in memory.
import io
import ./data_file { DataFile }
import ./log { Dropped }
import ./page { Page, PageNumber }
import ./recovery
import ./repair
import ./store

pub type View {
  _lock: io.Lock,
  file: DataFile,
  // The pages of a recovery that wasn't saved.
  replayed: Map<PageNumber, Page> = Map(),
  // The orders that need reentering, oldest first.
  pub readonly dropped: List<Dropped>,
}

pub fn open(path: Path) -> View {
  claim if succeeds { repair.replay returned _ }
  claim before recovery.recover(_, found, _, _) {
    found.is_bare or DataFile.has_unexpected_page returned false
  }

  claim never uses data_file.DataFile.save except [recovery.recover]
  claim never uses log.replace except [recovery.recover]

  folder = store.find(path)
  opened = store.open(folder)
  var file = take opened.file
  contents = opened.contents
  if not contents.is_bare and file.has_unexpected_page(contents.head.saved_pages) {
    recovery.Recovered { replay, listed } = recovery.preview(contents, file)
    return View {
      _lock: take opened.lock,
      file,
      replayed: replay.into_cache().pages,
      dropped: listed,
    }
  }

  var writer = store.open_writer(folder, contents)
  recovered = recovery.recover(folder, contents, edit file, edit writer)
  View { _lock: take opened.lock, file, dropped: recovered.listed }
}

// Lets go of the store.
pub fn View.into_dropped(take self) -> List<Dropped> { take @dropped }

pub fn View.page_count(self) -> Size { @file.manifest.page_count }

// Fails if the page is damaged, or isn't as it was last saved.
pub fn View.page(self, number: PageNumber) -> Page { @replayed.get(number) else @file.read(number) }
