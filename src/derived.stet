// The fields whose values follow from other bytes, and so have to be rewritten when those change:
// checksums, and the copies of lengths and checksums.
import ./checksums { Checksums }
import ./copies { Copies }
import ./input { Span }

pub data Derived { sums: Checksums, copies: Copies }

// With these as the earlier ones, a trace looks for none.
pub fn Derived.new() -> Derived { Derived { sums: Checksums(), copies: Copies() } }

pub fn Derived.is_empty(self) -> Bool { @sums.all.is_empty() and @copies.all.is_empty() }

pub spec fn Derived.has_byte(self, at: Int) -> Bool { @sums.has_byte(at) or @copies.has_byte(at) }

// Whether one of them was found by the comparison at this address.
pub spec fn Derived.has_address(self, address: u32) -> Bool {
  (any one in @sums.all { one.address == address })
    or any one in @copies.all { one.address == address }
}

// Call this when a cut is made.
pub fn Derived.follow(edit self, cut: Span) {
  claim @sums.all.size <= old @sums.all.size

  @sums.follow(cut)
  @copies.follow(cut)
}
