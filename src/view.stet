// A store as `dump` and `dropped` see it.
//
// A wrong log can fit every page that it uses, and then a recovery would spoil those. So these
// commands only save one if the rest of the data file fits too. If it doesn't, the log may still be
// right, as when the disk has lost a write, so its orders are replayed in memory.
import io
import ./data_file { DataFile }
import ./engine { Limits }
import ./log { Dropped }
import ./page { Page, PageNumber }
import ./repair
import ./store

pub type View {
  _lock: io.Lock,
  file: DataFile,
  // The pages of a recovery that wasn't saved.
  replayed: Map<PageNumber, Page> = Map(),
  // The orders that need reentering, oldest first.
  pub readonly dropped: List<Dropped>,
}

pub fn open(path: Path) -> View {
  claim if succeeds { repair.replay returned _ }
  claim before engine.recover(opened, _) {
    opened.contents.is_bare or DataFile.has_unexpected_page returned false
  }

  claim never uses data_file.DataFile.save except [engine.recover]
  claim never uses log.replace except [engine.recover]

  opened = store.open(store.find(path))
  head = opened.contents.head
  if opened.contents.is_bare or not opened.file.has_unexpected_page(head.saved_pages) {
    recovered = engine.recover(opened, Limits {})
    dropped = recovered.dropped_orders()
    (lock, file) = recovered.into_file()
    return View { _lock: lock, file, dropped }
  }

  opened.file.check_interrupted(head.overwritten)
  replay = repair.replay(opened.contents, opened.file)
  dropped = replay.listed(head.dropped)
  View {
    _lock: take opened.lock,
    file: take opened.file,
    replayed: replay.into_cache().pages,
    dropped,
  }
}

// Lets go of the store.
pub fn View.into_dropped(take self) -> List<Dropped> { take @dropped }

pub fn View.page_count(self) -> Size { @file.manifest.page_count }

// Fails if the page is damaged, or isn't as it was last saved.
pub fn View.page(self, number: PageNumber) -> Page { @replayed.get(number) else @file.read(number) }
