// Why blanking ends: each change blanks a byte for the first time, or else leaves fewer unblanked.
part of blanker

spec fn Blanker.fresh_count(self) -> Int { @is_fresh.count(is_fresh => is_fresh) }

spec fn unblanked_count(bytes: [u8], blank: u8) -> Int { bytes.count(byte => byte != blank) }

// Whether the search is nearer to its end than it was, or else has changed nothing.
spec fn Blanker.has_gained(
  self,
  best: Specimen,
  before: Blanker,
  earlier: Specimen,
  has_blanked: Bool,
) -> Bool {
  is_no_worse(best, earlier)
    and @blank == before.blank
    and @is_fresh.size == best.bytes.size == earlier.bytes.size
    and if has_blanked {
      @fresh_count() < before.fresh_count()
        or (@fresh_count() == before.fresh_count()
          and unblanked_count(best.bytes, @blank) < unblanked_count(earlier.bytes, @blank))
    } else {
      @is_fresh == before.is_fresh and best.bytes == earlier.bytes
    }
}

// Whether a blanking of these places may be kept, and brings the search nearer to its end.
spec fn Blanker.gains_by(self, best: Specimen, places: [u32], kept: Kept) -> Bool {
  file = input.changed(best.bytes, kept.change)
  best.can_keep(kept.change, kept.steps)
    and file.size == best.bytes.size
    and ((any at in places { @is_fresh.get(at) == true })
      or unblanked_count(file, @blank) < unblanked_count(best.bytes, @blank))
}

proof fn blanking_gains(before: [u8], after: [u8], blank: u8) {
  require after.size == before.size
  require every at in 0..before.size { after[at] == before[at] or after[at] == blank }
  decreases before.size
  claim after == before or unblanked_count(after, blank) < unblanked_count(before, blank)

  if before.size > 0 {
    blanking_gains(before[..before.size - 1], after[..after.size - 1], blank)
  }
}
