// The data file, which is the pages' images one after another. Its size is fixed when it's made.
import io
import ./page { Page, PageNumber, image_size, passes_audit }

pub type PageCount = Int where 1 <= it <= 1 << 32

pub type DataFileError = wrong_size | damaged_page(PageNumber)

pub DataFileError is Shown {
  fn text(self) -> LogLine {
    match self {
      :wrong_size => "the data file is damaged: it isn't a whole number of pages"
      :damaged_page(number) => "the data file is damaged: page {number} fails its audit"
    }
  }
}

pub type DataFile { file: io.File, pub readonly page_count: PageCount }

// Every block is written here, so a later checkpoint only overwrites blocks that the disk has.
pub fn create(path: Path, page_count: PageCount) {
  io.save_with(
    path,
    add => for number in 0..page_count { add(Page.blank(u32(number)).audited_image(u32(number))) },
  )
}

pub fn open(path: Path) -> DataFile {
  file = io.open_to_write(path, create: false)
  size = file.size()
  if size % image_size != 0 { fail DataFileError.wrong_size }
  page_count = PageCount.of(size / image_size) else fail DataFileError.wrong_size

  DataFile { file, page_count }
}

pub fn DataFile.read(self, number: PageNumber) -> Page {
  image = @file.read_exact(Int(number) * image_size, image_size)
    else fail DataFileError.damaged_page(number)
  Page.from_image(image, number) else fail DataFileError.damaged_page(number)
}

// Writes these of the pages in place, and syncs them. A crash can tear any of them, so the caller
// has to have a durable copy.
pub fn DataFile.save(self, numbers: [PageNumber], pages: Map<PageNumber, Page>) {
  // A page that fails its audit never reaches the data file, and nor does one in the wrong place.
  claim before io.File.write_at(_, at, image) {
    at % image_size == 0 and u32.of(at / image_size) is some(number) and passes_audit(image, number)
  }

  for number in numbers {
    @file.write_at(Int(number) * image_size, pages[number].audited_image(number))
  }

  @file.sync()
}
