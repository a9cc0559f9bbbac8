// What the `trace` command lists. Unlike a search, it has no need to tell a copy from its original.
import ./checksums
import ./copies { Copies }
import ./crash { Run }
import ./derived { Derived }
import ./field { Field }
import ./lengths { Length, Lengths }
import ./marks { Marks }

// The most lengths that are listed for all of the copies together.
const max_for_copies = 500_000

// A checksum or a copy of one, and the address of the comparison that found it right.
pub data Checked { field: Field, address: u32 }

pub data Listing {
  run: Run,
  marks: Marks,

  // These are in order of the first byte that they count.
  lengths: List<Length>,
  has_all_lengths: Bool,

  // These are in the file's order.
  checksums: List<Checked>,
  has_all_checksums: Bool,
}

pub spec fn are_in(listed: [Checked], line_count: Int) -> Bool {
  every one in listed { one.address < line_count }
}

pub fn of(run: Run, take marked: Marks, take views: List<Lengths>, take found: Derived) -> Listing {
  claim result.run == run
  claim every one in result.checksums { (old found).has_address(one.address) }

  (for_copies, has_all_for_copies) = lengths_of_copies(found.copies, views)
  has_all_lengths = has_all_for_copies and views.all(view => view.is_complete)
  has_all_checksums =
    found.sums.is_complete and (found.copies.is_complete or found.sums.all.is_empty())

  // This goes first, to free memory for sorting the lengths.
  checked = checked_fields(found)
  Listing {
    run,
    marks: marked,
    lengths: lengths.in_order_of_start(views, for_copies),
    has_all_lengths,
    checksums: checked,
    has_all_checksums,
  }
}

// Each copy of a length counts what that does. Also returns whether those are all of them.
fn lengths_of_copies(found: Copies, views: [Lengths]) -> (List<Length>, Bool) {
  var listed = List<Length>()
  var is_complete = found.is_complete or views.all(view => view.count() == 0)
  for one in found.all.sorted_by(one => one.field.at) {
    for view in views {
      counted = view.of_field_in(one.original.span())
      if counted.is_empty() { continue }
      if listed.size + counted.size > max_for_copies { is_complete = false }
      for length in counted.first_items(max(max_for_copies - listed.size, 0)) {
        listed.push(Length { ..length.unshifted(), field: Field { ..one.field, shift: 0 } })
      }

      break
    }
  }

  (listed, is_complete)
}

fn checked_fields(take found: Derived) -> List<Checked> {
  claim every one in result { (old found).has_address(one.address) }

  var listed = found.sums.all.map(one => Checked { field: one.field, address: one.address })
  for one in found.copies.all {
    if found.sums.has_field_in(one.original.span()) {
      listed.push(Checked { field: one.field, address: one.address })
    }
  }

  // The checksums by themselves are in order already.
  if listed.size > found.sums.all.size { listed.sort_by(one => checksums.rank(one.field)) }
  listed
}
