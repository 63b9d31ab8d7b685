// What the log knows of the data file, which shows whether that's the one that was last saved. An
// older copy, or one that has lost pages from its end, would pass every page's own audit.
import crc
import ./page { Page, PageNumber, checksums_at, image_size, trailer_at }

pub type PageCount = Int where 1 <= it <= 1 << 32

// There's a fingerprint for each page up to the last one that has been saved. The rest are blank.
pub data Manifest { page_count: PageCount, fingerprints: List<u32> = [] }

// The checksums stand for the bytes, since an audit compares those. This can't be CRC-32C as they
// are, or the same change in two regions could cancel out.
pub fn fingerprint(image: [u8]) -> u32 {
  require image.size == image_size

  crc.crc32(0, image[checksums_at..trailer_at])
}

const blank: u32 = fingerprint(Page.blank(0).image)

pub fn Manifest.fingerprint_of(self, number: PageNumber) -> u32 {
  @fingerprints.get(number) else blank
}

pub fn Manifest.record(edit self, number: PageNumber, image: [u8]) {
  require image.size == image_size
  claim @fingerprint_of(number) == fingerprint(image) and @page_count == old @page_count
  claim every other: PageNumber {
    other == number or @fingerprint_of(other) == (old self).fingerprint_of(other)
  }

  @fingerprints.grow_to(Int(number) + 1, blank)
  @fingerprints[number] = fingerprint(image)
}

test "the same number in two regions doesn't pass for a blank page" {
  for index in 1..9 {
    for start in 0..=56 {
      var changed = Page.blank(0)
      changed.write(0, 32, u64(5).le_bytes())
      changed.write(index, start, u64(5).le_bytes())
      expect fingerprint(changed.image) != blank
    }
  }
}
