// Rebuilds a store's pages and its list of dropped orders from its files, in three stages:
//
// 1. `finish_checkpoint` copies an interrupted checkpoint's pages from the log to the data file.
// 2. `replay_log` replays, adjusts or drops each of the log's orders, in memory.
// 3. `save` makes a new checkpoint of the result.
//
// `recover` runs all three. `run` calls it when it opens a store, and whenever an audit fails.
// `dump` and `dropped` call it too, unless they doubt the log (see view.stet). Then they call
// `preview`, which makes the first stage's check, runs the second, and writes nothing.
import io
import unix { Stderr }
import ./checkpoint
import ./data_file { DataFile }
import ./log { Contents, Dropped, Writer }
import ./page { AuditFailed }
import ./repair { Replay }
import ./store_folder { StoreFolder }

// `listed` is the orders that now need reentering, oldest first.
pub data Recovered { replay: Replay, listed: List<Dropped> }

// The log is as it was until the last stage replaces it, so this can be begun again after a crash.
pub fn recover(
  folder: StoreFolder,
  contents: Contents,
  edit file: DataFile,
  edit writer: Writer,
) -> Recovered {
  proved require writer.entries.is_empty() and writer.belongs_to(folder)
  claim writer.entries.is_empty() and writer.belongs_to(folder)

  // It replays this log, once the log's checkpoint is in the data file.
  claim before repair.replay(replayed, _) {
    identical(replayed, contents)
      and (contents.pages.is_empty()
        or any DataFile.save(_, numbers, pages) returned _ {
          numbers == contents.head.saved_pages and identical(pages, contents.pages)
        })
  }

  // It returns just what the replay made.
  claim if succeeds {
    last repair.replay returned replay
      and identical(result.replay, replay)
      and every order: Dropped {
        result.listed.has(order) == replay.is_listed(contents.head.dropped, order)
      }
  }

  // That's what it saves, too.
  claim if succeeds and not contents.is_bare { checkpoint.save returned _ }
  claim before checkpoint.save(_, _, cache, next_number, listed) {
    last repair.replay returned replay
      and identical(cache, replay.clean)
      and next_number == replay.next_number
      and every order: Dropped {
        listed.has(order) == replay.is_listed(contents.head.dropped, order)
      }
  }

  // No bytes of the log are given up until the user has been told which orders they may have held.
  claim before checkpoint.save(_, _, _, next_number, _) {
    not contents.has_unreadable_end or warn_of_loss(next_number) returned _
  }

  claim if not contents.has_unreadable_end { warn_of_loss never called }

  // The log's pages aren't copied over any that were saved after it.
  claim before DataFile.save(_, _, _, _) {
    contents.pages.is_empty()
      or DataFile.check_interrupted(overwritten: contents.head.overwritten) returned _
  }

  finish_checkpoint(folder, contents, edit file)
  recovered = replay_log(contents, file)
  save(folder, contents, recovered, edit file, edit writer)

  recovered
}

// Returns what a recovery would make of the store, and changes neither file.
pub fn preview(contents: Contents, file: DataFile) -> Recovered {
  file.check_interrupted(contents.head.overwritten)
  replay_log(contents, file)
}

fn finish_checkpoint(folder: StoreFolder, contents: Contents, edit file: DataFile) {
  if contents.pages.is_empty() { return }

  file.check_interrupted(contents.head.overwritten)
  file.record(contents.head.saved_pages, contents.pages)
  file.save(contents.head.saved_pages, contents.pages, folder)
}

fn replay_log(contents: Contents, file: DataFile) -> Recovered {
  replay = repair.replay(contents, file)
  listed = replay.listed(contents.head.dropped)
  Recovered { replay, listed }
}

fn save(
  folder: StoreFolder,
  contents: Contents,
  recovered: Recovered,
  edit file: DataFile,
  edit writer: Writer,
) {
  Recovered { replay, listed } = recovered
  if not replay.clean.audit().is_empty() { fail AuditFailed {} }
  if contents.has_unreadable_end { warn_of_loss(replay.next_number) }

  // A bare log has nothing to save, unless it has yet to get the manifest from `data_file.open`.
  if not contents.is_bare or contents.head.is_format_1() {
    writer = checkpoint.save(folder, edit file, replay.clean, replay.next_number, listed, writer)
  }
}

// Fails if the warning can't be written, so that the log is kept for a recovery that can give it.
fn warn_of_loss(first_lost: Size) {
  claim if succeeds { Stderr.write returned :done }

  warning = "stray: discarded the unreadable end of the log; "
    + "any order reported as number {first_lost} or later is lost\n"
  if Stderr.write(warning) is :failed(reason) { fail io.Error { path: "standard error", reason } }
}
