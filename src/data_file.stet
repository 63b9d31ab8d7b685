// The data file, which is the pages' images one after another. Its size is fixed when it's made.
import file_changes
import io
import ./manifest { Manifest, PageCount, fingerprint }
import ./page { Page, PageNumber, image_size, passes_audit }
import ./store_folder { StoreFolder }

pub type DataFileError =
  | wrong_size
  | wrong_page_count(found: Size, expected: PageCount)
  | damaged_page(PageNumber)
  | wrong_version(PageNumber)

pub DataFileError is Shown {
  fn text(self) -> LogLine {
    match self {
      :wrong_size => "the data file is damaged: it isn't a whole number of pages"
      :wrong_page_count(found, expected) =>
        "the data file is damaged: its page count is {found}, and should be {expected}"
      :damaged_page(number) => "the data file is damaged: page {number} fails its audit"
      :wrong_version(number) =>
        "the data file doesn't match the log: page {number} isn't as it was last saved"
    }
  }
}

pub type DataFile { file: io.File, pub readonly manifest: Manifest }

// Every block is written here, so a later checkpoint only overwrites blocks that the disk has.
pub fn create(folder: StoreFolder, page_count: PageCount) {
  claim before file_changes.Writer.add(writer, image) {
    u32.of(writer.position() / image_size) is some(number) and passes_audit(image, number)
  }

  file_changes.save_by_writer(folder.path_of(:pages), (edit writer) => {
    // The save goes by the path, but stays in the folder where it began.
    folder.check_path()
    for _ in 0..page_count {
      number = u32(writer.position() / image_size)
      writer.add(Page.blank(number).audited_image(number))
    }
  })
}

// `expected` is none for a format 1 log, and then the file is taken as it's found.
pub fn open(folder: StoreFolder, expected: Manifest?) -> DataFile {
  claim if succeeds and expected is some(manifest) {
    result.manifest == manifest
      and last io.File.size returned size
      and size == manifest.page_count * image_size
  }

  file = folder.open_file(:pages)
  size = file.size()
  if size % image_size != 0 { fail DataFileError.wrong_size }
  found = size / image_size
  manifest = expected else survey(file, PageCount.of(found) else fail DataFileError.wrong_size)
  if found != manifest.page_count {
    fail DataFileError.wrong_page_count(found, manifest.page_count)
  }

  DataFile { file, manifest }
}

// A page that fails its audit is left to be reported when it's read.
fn survey(file: io.File, page_count: PageCount) -> Manifest {
  var manifest = Manifest { page_count }
  for number in 0..page_count { manifest.record(u32(number), read_image(file, u32(number))) }
  manifest
}

fn read_image(file: io.File, number: PageNumber) -> List<u8> {
  file.read_exact(Int(number) * image_size, image_size) else fail DataFileError.damaged_page(number)
}

pub fn DataFile.read(self, number: PageNumber) -> Page {
  claim if succeeds {
    passes_audit(result.image, number)
      and fingerprint(result.image) == @manifest.fingerprint_of(number)
  }

  loaded =
    Page.from_image(read_image(@file, number), number) else fail DataFileError.damaged_page(number)
  if fingerprint(loaded.image) != @manifest.fingerprint_of(number) {
    fail DataFileError.wrong_version(number)
  }

  loaded
}

// Whether the file has a page here that's sound, and so was saved whole, but is none of these.
fn DataFile.has_other_version(self, number: PageNumber, expected: [u32]) -> Bool {
  image = read_image(@file, number)
  not expected.has(fingerprint(image)) and passes_audit(image, number)
}

// Whether any page but these is sound, and isn't the one in the manifest. It reads the whole file.
pub fn DataFile.has_unexpected_page(self, except: [PageNumber]) -> Bool {
  skipped = Set.of(except)
  for index in 0..@manifest.page_count {
    number = u32(index)
    if not skipped.has(number) and @has_other_version(number, [@manifest.fingerprint_of(number)]) {
      return true
    }
  }

  false
}

// Fails unless an interrupted checkpoint could have left these pages, given the fingerprints that
// they had before it. Each has to be as it was, as the manifest has it, or torn.
pub fn DataFile.check_interrupted(self, overwritten: Map<PageNumber, u32>) {
  claim if succeeds {
    every number, before in overwritten {
      any read_image(_, at) returned image {
        at == number
          and (not passes_audit(image, number)
            or fingerprint(image) == before
            or fingerprint(image) == @manifest.fingerprint_of(number))
      }
    }
  }

  for number, before in overwritten {
    if @has_other_version(number, [before, @manifest.fingerprint_of(number)]) {
      fail DataFileError.wrong_version(number)
    }
  }
}

// Puts these of the pages in the manifest. That goes to the log before they're saved.
pub fn DataFile.record(edit self, numbers: [PageNumber], pages: Map<PageNumber, Page>) {
  for number in numbers { @manifest.record(number, pages[number].image) }
}

pub fn DataFile.check_in_place(self, folder: StoreFolder) { folder.check_in_place(:pages, @file) }

// Writes these of the pages in place, and syncs them. A crash can tear any of them, so the caller
// has to have a durable copy.
pub fn DataFile.save(
  self,
  numbers: [PageNumber],
  pages: Map<PageNumber, Page>,
  folder: StoreFolder,
) {
  // A page that fails its audit never reaches the data file, and nor does one in the wrong place.
  claim before io.File.write_at(_, at, image) {
    at % image_size == 0 and u32.of(at / image_size) is some(number) and passes_audit(image, number)
  }

  // Each is written, and then synced.
  claim if succeeds {
    every number in numbers {
      any io.File.write_at(_, at, image) returned _ {
        at == number * image_size and pages.get(number) is some(held) and image == held.image
      }
    }
  }

  claim if succeeds {
    after io.File.write_at returned _ { io.File.sync returned _ }
  }

  // It's seen to be the store's file both before and after.
  claim before io.File.write_at(file, _, _) { folder.saw_in_place(:pages, file) }
  claim if succeeds {
    after io.File.sync returned _ { folder.saw_in_place(:pages, @file) }
  }

  @check_in_place(folder)
  for number in numbers {
    @file.write_at(Int(number) * image_size, pages[number].audited_image(number))
  }

  @file.sync()
  @check_in_place(folder)
}
