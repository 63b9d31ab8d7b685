// The pages that are in memory, where a stray write can reach them.
import ./address { Patch, RegionId, Suspect, byte_after }
import ./history { Checkpoint, Scribble, is_scribbled }
import ./page { Page, PageNumber, region_size, regions_per_page }

pub type Cache {
  pub readonly pages: Map<PageNumber, Page> = Map(),
  // The pages that have had a proper write since the last checkpoint.
  pub readonly dirty: Set<PageNumber> = Set(),
  // Only proofs have these: the pages as they were then, and all that has been done to them since.
  pub readonly saved: ProofOnly<Checkpoint> = proof_only(Checkpoint { pages: SpecMap() }),
  pub readonly writes: ProofOnly<List<Patch>> = proof_only([]),
  pub readonly scribbles: ProofOnly<List<Scribble>> = proof_only([]),
}
  claim every number: PageNumber { @saved.pages.has(number) == @pages.has(number) }

  // No page that a checkpoint has to save is overlooked.
  claim every write in @writes {
    @dirty.has(write.region.page) and @pages.has(write.region.page)
  }

  // A region that wasn't scribbled on is just what the proper writes made it.
  claim every id: RegionId {
    every at in 0..region_size {
      if @pages.has(id.page) and not is_scribbled(@scribbles, id) {
        byte_in(@pages, id, at) == @saved.byte(@writes, id, at)
      }
    }
  }

spec fn byte_in(pages: Map<PageNumber, Page>, id: RegionId, at: Int) -> u8 {
  if pages.get(id.page) is some(held) and 0 <= at < region_size {
    held.region(id.index)[at]
  } else {
    0
  }
}

pub fn Cache.new() -> Cache { Cache {} }

pub fn Cache.add(edit self, number: PageNumber, take loaded: Page) {
  require not @pages.has(number)

  @saved = proof_only(Checkpoint { pages: @saved.pages.with_entry(number, loaded) })
  @pages[number] = loaded
}

pub fn Cache.page(self, number: PageNumber) -> read Page {
  @pages.get(number) else panic("a page is loaded before it's used")
}

fn page_to_edit(edit pages: Map<PageNumber, Page>, number: PageNumber) -> edit Page {
  pages.get(number) else panic("a page is loaded before it's used")
}

pub fn Cache.region(self, id: RegionId) -> [u8] { @page(id.page).region(id.index) }

pub spec fn Cache.is_sound_at(self, id: RegionId) -> Bool {
  @pages.get(id.page) is some(held) and held.is_sound_at(id.index)
}

// Audits one region of a page that's loaded.
pub fn Cache.passes_at(self, id: RegionId) -> Bool { @page(id.page).is_sound_at(id.index) }

pub spec fn Cache.is_damaged_at(self, part: Suspect) -> Bool {
  @pages.get(part.page()) is some(held) and match part {
    :region(id) => not held.is_sound_at(id.index)
    :trailer(number) => not held.has_trailer_of(number)
  }
}

pub spec fn Cache.byte(self, id: RegionId, at: Int) -> u8 { byte_in(@pages, id, at) }

pub spec fn Cache.has_bytes(self, seen: Patch) -> Bool {
  every i in 0..seen.bytes.size { @byte(seen.region, seen.start + i) == seen.bytes[i] }
}

pub spec fn Cache.holds_all(self, reads: [Patch]) -> Bool {
  every seen in reads { @pages.has(seen.region.page) and @has_bytes(seen) }
}

// Whether any of these reads was of a byte in this region that the pages don't have there.
pub spec fn Cache.is_misread(self, reads: [Patch], id: RegionId) -> Bool {
  any seen in reads { seen.region == id and not @has_bytes(seen) }
}

// Makes all of the writes, or makes none and returns false if one is to a damaged region.
pub fn Cache.apply(edit self, writes: [Patch]) -> Bool {
  claim result == every write in writes { (old self).is_sound_at(write.region) }
  claim result or identical(self, old self)
  claim if result { @writes == old @writes + writes }
  claim identical(@saved, old @saved) and @scribbles == old @scribbles

  claim if result {
    every id: RegionId {
      every at in 0..region_size {
        @byte(id, at) == byte_after(writes, id, at, (old self).byte(id, at))
      }
    }
  }

  // No write hides a scribble, or makes a good region look bad.
  claim every id: RegionId { @is_sound_at(id) == (old self).is_sound_at(id) }
  claim every number: PageNumber {
    @is_damaged_at(:trailer(number)) == (old self).is_damaged_at(:trailer(number))
  }

  if not writes.all(write => @passes_at(write.region)) { return false }

  for done, write in writes {
    invariant every made in @writes + writes[..done] { @dirty.has(made.region.page) }
    invariant every id: RegionId {
      every at in 0..region_size {
        @byte(id, at) == byte_after(writes[..done], id, at, (old self).byte(id, at))
      }
    }

    page_to_edit(edit @pages, write.region.page).write(write.region.index, write.start, write.bytes)
    @dirty.add(write.region.page)
  }

  @writes = proof_only(@writes + writes)
  true
}

pub fn Cache.scribble(edit self, number: PageNumber, offset: Size, bytes: [u8]) {
  page_to_edit(edit @pages, number).scribble(offset, bytes)
  @scribbles = proof_only(@scribbles + [Scribble { page: number, offset, size: bytes.size }])
}

// Returns the parts of pages that are damaged. It covers clean pages too, since an order may have
// carried their bad bytes to a dirty one.
pub fn Cache.audit(self) -> List<Suspect> {
  claim every part: Suspect { result.has(part) == @is_damaged_at(part) }

  var suspects = List<Suspect>()
  for number, held in @pages {
    invariant every part: Suspect {
      suspects.has(part) == (not _rest.has(part.page()) and @is_damaged_at(part))
    }

    spec earlier = suspects
    for index in 0..regions_per_page {
      invariant every part: Suspect {
        suspects.has(part)
          == (earlier.has(part)
            or (part is :region(id)
              and id.page == number
              and id.index < index
              and not held.is_sound_at(id.index)))
      }

      if not held.is_sound_at(index) { suspects.push(:region(RegionId { page: number, index })) }
    }

    if not held.has_trailer_of(number) { suspects.push(:trailer(number)) }
  }

  suspects.sort_by(part => part.page())
  suspects
}

pub fn Cache.mark_saved(edit self) {
  @dirty.clear()
  @saved = proof_only(Checkpoint { pages: SpecMap.of(@pages) })
  @writes = proof_only([])
  @scribbles = proof_only([])
}

// A loaded region that wasn't scribbled on reads the same as in any checkpoint that it came from.
pub proof fn holds_in_any_checkpoint(cache: Cache, checkpoint: Checkpoint, seen: Patch) {
  claim if checkpoint.includes(cache.saved)
      and cache.pages.has(seen.region.page)
      and not is_scribbled(cache.scribbles, seen.region) {
    cache.has_bytes(seen) == checkpoint.has_bytes(cache.writes, seen)
  }
}
