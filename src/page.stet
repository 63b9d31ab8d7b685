// A page, and the checksums that show whether anything but a proper write has changed it.
//
// A page has the same 4,096 bytes in memory as on disk: 60 regions of 64 bytes, then a CRC-32C for
// each region, then the page's number and a mark. So the checksums that a proper write made are the
// ones that are saved, and they're never worked out again from bytes that may have gone bad.
import crc

pub const region_size = 64
pub const regions_per_page = 60
pub const usable_size = regions_per_page * region_size
pub const image_size = 4096

pub const checksums_at = usable_size
pub const trailer_at = checksums_at + 4 * regions_per_page
const mark = "stray page 1"

pub type PageNumber = u32
pub type RegionIndex = Int where 0 <= it < regions_per_page
pub type Image = List<u8> where it.size == image_size

type Checksums = [u32; regions_per_page]

// One stray write can replace a region and its checksum together, as a copy of an older page does.
// So the checksums are also kept outside the image.
pub type Page { pub readonly image: Image, checksums: Checksums }

pub data AuditFailed {}

pub AuditFailed is Shown {
  fn text(self) -> LogLine {
    "a page was damaged during a save or a repair, and wasn't written"
  }
}

fn checksum_in(image: [u8], index: RegionIndex) -> u32 {
  require image.size == image_size

  image.load_le32(checksums_at + 4 * index)
}

// Returns whether a region's bytes match its checksum.
pub fn region_passes(image: [u8], index: RegionIndex) -> Bool {
  require image.size == image_size

  start = index * region_size
  crc.crc32c(0, image[start..start + region_size]) == checksum_in(image, index)
}

fn trailer_passes(image: [u8], number: PageNumber) -> Bool {
  require image.size == image_size

  image.load_le32(trailer_at) == number and image[trailer_at + 4..] == mark.bytes
}

// Saving and loading both need this, so that whatever is saved can be loaded.
pub fn passes_audit(image: [u8], number: PageNumber) -> Bool {
  image.size == image_size
    and trailer_passes(image, number)
    and every index in 0..regions_per_page { region_passes(image, index) }
}

// Returns a page of zeros.
pub fn Page.blank(number: PageNumber) -> Page {
  var image = List.filled(usable_size, u8(0))
  checksum = crc.crc32c(0, image[..region_size])
  for _ in 0..regions_per_page { image.put_le32(checksum) }
  image.put_le32(number)
  image.extend(mark)

  Page { image, checksums: [checksum; regions_per_page] }
}

// Returns none if the bytes are damaged, or are those of another page.
pub fn Page.from_image(take image: List<u8>, number: PageNumber) -> Page? {
  claim (result is not none) == passes_audit(old image, number)
  claim if result is some(loaded) { loaded.image == old image and loaded.is_sound() }

  if not passes_audit(image, number) { return none }

  var checksums: Checksums = [0; regions_per_page]
  for index in 0..regions_per_page { checksums[index] = checksum_in(image, index) }

  Page { image, checksums }
}

// Returns the bytes to save. A stray write can come at any time, so even a page that has just
// passed an audit gets another here.
pub fn Page.audited_image(self, number: PageNumber) -> [u8] {
  claim succeeds == (passes_audit(@image, number) and @is_sound())
  claim if succeeds { result == @image }

  if not (@has_trailer_of(number) and @is_sound()) { fail AuditFailed {} }
  @image
}

pub fn Page.region(self, index: RegionIndex) -> [u8] {
  @image[index * region_size..(index + 1) * region_size]
}

pub fn Page.is_sound_at(self, index: RegionIndex) -> Bool {
  region_passes(@image, index) and checksum_in(@image, index) == @checksums[index]
}

fn Page.is_sound(self) -> Bool {
  every index in 0..regions_per_page { @is_sound_at(index) }
}

pub fn Page.has_trailer_of(self, number: PageNumber) -> Bool { trailer_passes(@image, number) }

// The proper way to change a page. The caller has to audit the region first, since a new checksum
// would vouch for any stray bytes in it.
pub fn Page.write(edit self, index: RegionIndex, start: Size, bytes: [u8]) {
  require start + bytes.size <= region_size
  proved require @is_sound_at(index)
  claim @is_sound_at(index)
  claim every other: RegionIndex { @is_sound_at(other) == (old self).is_sound_at(other) }
  claim every number: PageNumber { @has_trailer_of(number) == (old self).has_trailer_of(number) }
  claim every other: RegionIndex {
    every at in 0..region_size {
      @region(other)[at]
        == if other == index and start <= at < start + bytes.size {
          bytes[at - start]
        } else {
          (old self).region(other)[at]
        }
    }
  }

  at = index * region_size + start
  @image[at..at + bytes.size].copy_from(bytes)
  checksum = crc.crc32c(0, @region(index))
  @image.store_le32(checksums_at + 4 * index, checksum)
  @checksums[index] = checksum
}

// Plays the bug: changes any of the page's bytes, and makes no new checksum.
pub fn Page.scribble(edit self, offset: Size, bytes: [u8]) {
  require offset + bytes.size <= image_size

  spec changes_one_byte = bytes.size == 1 and bytes[0] != (old @image)[offset]

  // A change to one byte of a good region is always caught. A longer one could match by chance.
  claim if changes_one_byte
      and offset < usable_size
      and (old self).is_sound_at(offset / region_size) {
    not @is_sound_at(offset / region_size)
  }

  // The audit covers all 4,096 bytes.
  claim every number: PageNumber {
    if changes_one_byte and passes_audit(old @image, number) { not passes_audit(@image, number) }
  }

  // Whatever else it overwrites, it can only slip by with bytes that have the same CRC-32C.
  claim every index: RegionIndex {
    if (old self).is_sound_at(index) and @is_sound_at(index) {
      crc.crc32c(0, @region(index)) == crc.crc32c(0, (old self).region(index))
    }
  }

  spec before = self
  @image[offset..offset + bytes.size].copy_from(bytes)

  proof if bytes.size == 1 and offset < usable_size {
    crc.crc32c_shows_change(0, before.region(offset / region_size), offset % region_size, bytes[0])
  }
}
