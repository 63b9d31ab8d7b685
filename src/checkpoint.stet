// Saves a checkpoint, in an order that a crash can interrupt anywhere.
import ./cache { Cache }
import ./data_file { DataFile }
import ./log { Dropped, Head }
import ./store_folder { StoreFolder }

// A checkpoint writes two logs. The first holds the changed pages, and once it's in place the
// checkpoint has happened: if their copy to the data file is interrupted, a recovery makes it
// again. After that copy, a bare log with just the head takes its place. Returns the bare log's
// writer.
pub fn save(
  folder: StoreFolder,
  edit file: DataFile,
  cache: Cache,
  next_number: Size,
  dropped: [Dropped],
  writer: log.Writer,
) -> log.Writer {
  // No page is overwritten until the log has a durable copy of the new one.
  claim before DataFile.save(_, numbers, pages) {
    identical(pages, cache.pages)
      and any log.replace(_, head, _) returned _ { head.saved_pages == numbers }
  }

  // The old log isn't given up unless each changed page is in the new one or in the data file.
  claim before log.replace(_, head, pages) {
    identical(pages, cache.pages) and every number in cache.dirty {
      head.saved_pages.has(number)
        or any DataFile.save(_, numbers, _) returned _ { numbers.has(number) }
    }
  }

  claim before log.replace(_, head, _) {
    head.next_number == next_number and head.dropped == dropped
  }

  claim if succeeds {
    log.replace returned _ and result.entries.is_empty() and result.belongs_to(folder)
  }

  file.check_in_place(folder)

  dirty = cache.dirty.keys().sorted()
  overwritten = Map.of(dirty, number => (number, file.manifest.fingerprint_of(number)))
  file.record(dirty, cache.pages)

  first_head = Head {
    generation: log.new_generation(),
    next_number,
    saved_pages: dirty,
    dropped,
    manifest: file.manifest,
    overwritten,
  }

  first_log = writer.hand_over(folder, first_head, cache.pages)
  if first_head.saved_pages.is_empty() { return first_log }  // It's already bare.

  file.save(first_head.saved_pages, cache.pages, folder)

  bare_head = Head {
    ..first_head,
    generation: log.new_generation(),
    saved_pages: [],
    overwritten: Map(),
  }

  first_log.hand_over(folder, bare_head, cache.pages)
}
