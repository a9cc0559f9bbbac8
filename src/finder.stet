// Follows each value from the input, and gathers clues wherever a field is used as a length might
// be.
import ./clues { Clue, LoopTest, Site }
import ./compiled { Entry }
import ./field { Encoding, Field }
import ./input
import ./loops { CountedLoop }
import ./origin { Origin, Value, View }
import ./program { Op, Program, Register, Registers, Slot }
import ./relevance { Relevance }
import ./shadows { Shadow }
import ./watcher { Place, Watcher }

pub type Finder {
  bytes: [u8],
  is_watched: List<Bool>,
  view: View,

  // Only the origins that a watched instruction will use are kept up to date.
  shadow: Shadow<Origin>,
  pub clues: List<Clue> = [],

  // The most fields that have been multiplied together.
  pub readonly most_factors: Size = 1,
} where bytes.size <= input.max_size

pub fn Finder.new(reader: Program, relevant: Relevance, bytes: [u8], view: View) -> Finder {
  require bytes.size <= input.max_size

  Finder {
    bytes,
    is_watched: relevant.is_watched,
    view,
    shadow: shadows.of(origin.other, if relevant.needs_memory { reader.memory_size } else { 0 }),
  }
}

pub Finder is Watcher {
  inline fn see(edit self, op: Op, entry: Entry, place: Place, registers: Registers) {
    if not entry.is_watched { return }
    a = Value { number: entry.a.value(registers), origin: @shadow.tag(entry.a.slot) }
    b = Value { number: entry.b.value(registers), origin: @shadow.tag(entry.b.slot) }
    to = entry.to
    if op is :multiply {
      @most_factors = max(@most_factors, origin.factor_count(a.origin, b.origin))
    }

    match op {
      :move | :add | :subtract | :multiply | :divide | :remainder | :bit_and | :bit_or | :bit_xor
          | :shift_left | :shift_right => {
        result = origin.of_result(op, a, b, @bytes, @view)
        @shadow.set_result(op, to, entry.a, entry.b, registers, result)
      }
      :load8 | :load16 | :load32 => @shadow.load(to, a.number, op.width)
      :store8 | :store16 | :store32 => @shadow.store(a.number, op.width, entry.b)
      :read8 | :read16 | :read32 => @shadow.set(to, read_at(place, op.width, :little_endian))
      :read16_be | :read32_be => @shadow.set(to, read_at(place, op.width, :big_endian))
      :read_block => {
        @add_size(place.position, b)
        @shadow.fill(a.number, b.number, i => {
          origin.of_field(Field { at: place.position.saturating_add(i) })
        })
      }
      :skip | :if_short => @add_size(place.position, a)
      :seek => if a.origin.is_field() {
        @clues.push(:offset(a.origin, a.number))
        if Register.of(entry.a.slot) is some(sought) { @shadow.set(sought, a.origin.as_sought()) }
      }
      :tell => @shadow.set(to, origin.of_position(place.position))
      :input_size => @shadow.set(to, origin.of_position(u32(@bytes.size)))
      :if_equal | :if_unequal | :if_below | :if_at_most | :if_above | :if_at_least => {
        @compare(place, a, b)
      }
      :jump | :call | :leave | :halt | :abort => {}
    }
  }

  // Each gap changes by the same amount in every pass, so after two passes its items are settled.
  // The rest only carry its last test further on.
  fn see_passes(
    edit self,
    counted: CountedLoop,
    passes: Size,
    place: Place,
    registers: Registers,
  ) -> Bool {
    if passes < 3 or counted.tests.any(check => @may_note_in_each_pass(check, registers)) {
      return false
    }

    for pass in [0, 1, passes - 1] {
      for check in counted.tests {
        address = @watched_address(check) else continue
        position = u32(place.position + pass * counted.advance + check.advance)
        a = Value {
          number: counted.value_in(pass, check.a, registers),
          origin: @shadow.tag(check.a.slot),
        }

        b = Value {
          number: counted.value_in(pass, check.b, registers),
          origin: @shadow.tag(check.b.slot),
        }

        if pass < 2 {
          @compare(Place { address, position, calls: place.calls }, a, b)
        } else if a.origin.is_field() or b.origin.is_field() {
          site = site_of(Place { ..place, address })
          @clues.push(:carry(site, position, u32((Int(a.number) - b.number).abs())))
        }
      }
    }

    true
  }
}

fn Finder.watched_address(self, check: loops.Test) -> u32? {
  if @is_watched.get(try check.address) == true { check.address } else { none }
}

fn Finder.may_note_in_each_pass(self, check: loops.Test, registers: Registers) -> Bool {
  @watched_address(check) is not none
    and (@shadow.tag(check.a.slot).is_position()
      or @shadow.tag(check.b.slot).is_position()
      or check.a.value(registers) == check.b.value(registers))
}

// If the read faults, then the run ends, and nothing will use this.
inline fn read_at(place: Place, width: field.Width, encoding: Encoding) -> Origin {
  origin.of_field(Field { at: place.position, width, encoding })
}

inline fn Finder.add_size(edit self, position: u32, size: Value) {
  if size.origin.is_field() { @clues.push(:size(size.origin, position, size.number)) }
}

inline fn Finder.compare(edit self, place: Place, a: Value, b: Value) {
  if a.origin.is_field() and (not b.origin.is_field() or is_container_of(a, b)) {
    @compare_with_limit(place, a.origin, b.origin, Int(a.number) - b.number)
  } else if b.origin.is_field() {
    @compare_with_limit(place, b.origin, a.origin, Int(b.number) - a.number)
  }
}

// Both values come from fields. A container is larger than its items, or else its length is before
// theirs.
inline fn is_container_of(a: Value, b: Value) -> Bool {
  if a.number != b.number { a.number > b.number } else { a.origin.at() < b.origin.at() }
}

inline fn Finder.compare_with_limit(
  edit self,
  place: Place,
  limit: Origin,
  cursor: Origin,
  gap: Int,
) {
  if cursor.is_position() {
    // This is a test such as `position < start + length` or `size - 8 == length`. Unless the two
    // meet, it may be a loose one such as `length <= size`, which says nothing of earlier bytes.
    end = cursor.at() + gap
    @clues.push(if gap == 0 { :offset(limit, end) } else { :bound(limit, end) })
  } else {
    var now = LoopTest { limit, position: place.position, gap: u32(gap.abs()) }
    if cursor.is_field() and cursor.field().span().end <= @bytes.size {
      now.cursor = cursor.field().place()
      now.is_cursor_zero = cursor.field().value_in(@bytes) == 0
    }

    @clues.push(:loop_test(site_of(place), now))
    if gap == 0 and cursor.is_field() { @clues.push(:agreement(site_of(place), cursor)) }
  }
}

inline fn site_of(place: Place) -> Site {
  Site { address: u32(place.address), depth: u16(place.calls.size) }
}
