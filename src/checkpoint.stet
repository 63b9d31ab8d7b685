// Saves a checkpoint, in an order that a crash can interrupt anywhere.
import ./cache { Cache }
import ./data_file { DataFile }
import ./log { Dropped, Head }
import ./store_folder { StoreFolder }

// The pages go to the log first. Once that's replaced the checkpoint has happened, and if the copy
// to the data file is interrupted, the recovery makes it again. Returns the new log's writer.
pub fn save(
  folder: StoreFolder,
  edit file: DataFile,
  cache: Cache,
  next_number: Size,
  dropped: [Dropped],
  writer: log.Writer,
) -> log.Writer {
  // No page is overwritten until the log has a durable copy of the new one.
  claim before DataFile.save(_, numbers, pages) {
    identical(pages, cache.pages)
      and any log.replace(_, head, _) returned _ { head.saved_pages == numbers }
  }

  // The old log isn't given up unless each changed page is in the new one or in the data file.
  claim before log.replace(_, head, pages) {
    identical(pages, cache.pages) and every number in cache.dirty {
      head.saved_pages.has(number)
        or any DataFile.save(_, numbers, _) returned _ { numbers.has(number) }
    }
  }

  claim before log.replace(_, head, _) {
    head.next_number == next_number and head.dropped == dropped
  }

  claim if succeeds { log.replace returned _ and result.entries.is_empty() }

  file.check_in_place(folder)

  dirty = cache.dirty.keys().sorted()
  overwritten = Map.of(dirty, number => (number, file.manifest.fingerprint_of(number)))
  file.record(dirty, cache.pages)
  var head = Head { next_number, dropped, manifest: file.manifest }
  head.generation = log.new_generation()
  if dirty.is_empty() { return writer.hand_over(folder, head, cache.pages) }

  head = Head { ..head, saved_pages: dirty, overwritten }
  interim = writer.hand_over(folder, head, cache.pages)
  file.save(head.saved_pages, cache.pages, folder)

  head = Head { ..head, generation: log.new_generation(), saved_pages: [], overwritten: Map() }
  interim.hand_over(folder, head, cache.pages)
}
