// stray: a pager that detects stray writes, and undoes just the orders that they influenced.
import cli
import file_changes
import io
import ./data_file
import ./engine
import ./log
import ./manifest { PageCount }
import ./reports
import ./session
import ./store

// A page that fails its audit never reaches the data file. The program has no other way to change a
// file than those listed here, so it can't resize one, add to one, or rename or copy one over it.
claim never uses files except [
  files.read,
  io.File.write_at,
  file_changes.save_by_writer,
  file_changes.Writer.add,
  io.Folder.save_with,
  io.Folder.open_to_edit,
  io.Folder.open_to_write,
  io.File.sync,
  io.Folder.sync,
  io.make_folders,
  io.Folder.lock,
  file_changes.remove_temps,
  file_changes.create_unnamed,
]

// Only these functions put bytes in a file. Each claims that those are an audited page in its own
// place, or that the file is the log.
claim never uses io.File.write_at except [data_file.DataFile.save, log.Writer.sync]
claim never uses file_changes.save_by_writer except [data_file.create]
claim never uses file_changes.Writer.add except [data_file.create]
claim never uses io.Folder.save_with except [log.replace]

// A storage engine that detects stray writes to its pages, and undoes what they influenced.
type Command =
  | create(folder: cli.File, Create)  // make a store of zeroed pages
  | run(folder: cli.File, Run)        // run a script of orders from standard input
  | dropped(folder: cli.File)         // list the orders that need reentering
  | dump(folder: cli.File)            // audit the data file, and print each number that isn't 0

data Create {
  pages: PageCount = 256,  // how many pages it has
}

data Run {
  cache: Size = engine.default_cached_pages,  // make a checkpoint when more pages are in memory
}

Command is cli.Cli
Create is cli.Cli { pages as "--pages N" }
Run is cli.Cli { cache as "--cache PAGES" }

fn perform(command: Command) -> u8 {
  match command {
    :create(folder, options) => store.create(folder.path(), options.pages)
    :run(folder, options) =>
      session.run(folder.path(), engine.Limits { cached_pages: options.cache }, io.stdin())
    :dropped(folder) => reports.list_dropped(folder.path())
    :dump(folder) => return reports.dump(folder.path())
  }

  0
}

fn main() -> u8 {
  command = cli.read<Command>("stray") catch e { return cli.report(e) }
  perform(command) catch e { io.report(1, "stray: {e}") }
}
