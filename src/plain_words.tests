// Follows the bytes of a word, for the plain tracer. Each is the nth byte of a value.
import ./plain_origin { Origin }
import ./program { Op }

pub data Byte { of: Origin = :other, nth: Int = 0 }

// `bytes` is none until the value has been packed or split.
pub data Word { number: u32, origin: Origin, bytes: List<Byte>?, has_offset: Bool }

pub fn Word.all_bytes(self) -> List<Byte> {
  if @bytes is some(bytes) and not @has_offset { return bytes }
  List.filled_by(4, nth => Byte { of: @origin, nth })
}

fn Word.is_constant(self) -> Bool { @origin.is_nothing() and @bytes is none }

// Returns the bytes of a result, if the instruction only moves bytes about.
pub fn moved(op: Op, a: Word, b: Word) -> List<Byte>? {
  if op is :add | :bit_or {
    return if (a.bytes else b.bytes) is none { none } else { merged(a, b) }
  }

  if op is :move {
    return if a.has_offset { none } else { a.bytes }
  }

  if op is :bit_and | :multiply and a.is_constant() and not b.is_constant() {
    return moved(op, b, a)
  }

  if not b.is_constant() or (a.bytes is none and a.origin is not :field(_)) { return none }
  (before, mask) = (a.all_bytes(), b.number.le_bytes())
  if op is :bit_and and mask.all(byte => byte is 0 | 255) {
    return List.filled_by(4, lane => if mask[lane] == 0 { Byte {} } else { before[lane] })
  }

  lanes_up = match op {
    :multiply => 1 + try [256, 65_536, 16_777_216].find(Int(b.number))
    :shift_left if b.number % 8 == 0 => Int(b.number) / 8
    :shift_right if b.number % 8 == 0 => -Int(b.number) / 8
    else => return none
  }

  List.filled_by(4, lane => before.get(lane - lanes_up) else Byte {})
}

fn start_of(bytes: [Byte]) -> Int { bytes.find_where(byte => not byte.of.is_nothing()) else 4 }

fn merged(a: Word, b: Word) -> List<Byte>? {
  if start_of(a.all_bytes()) == start_of(b.all_bytes()) { return none }
  var bytes = a.all_bytes()
  for lane in 0..4 {
    ranked = [a, b].sorted_by(word => {
      all = word.all_bytes()
      (all[lane].of.is_nothing(), all[lane].nth, -start_of(all))
    })

    winner = ranked[0].all_bytes()[lane]
    if winner.of.is_nothing() { continue }
    if ranked[1].number.le_bytes()[lane] != 0 { return none }
    bytes[lane] = winner
  }

  bytes
}

// Returns the origin of some bytes, and whether they're one value, or have none at all.
pub fn origin_of(bytes: [Byte]) -> (Origin, Bool) {
  var total = Origin.other, is_one = true, start = 0
  for lane, byte in bytes {
    if bytes.get(lane + 1) == Byte { of: byte.of, nth: byte.nth + 1 } { continue }
    piece = byte.of.of_bytes(bytes[start].nth, lane + 1 - start)
    if start == 0 {
      total = piece
    } else if not piece.is_nothing() {
      raised = piece.times(F64(256.pow(start)))
      is_one = is_one and plain_origin.fit_together(total, raised)
      total = plain_origin.sum(total, raised)
    }

    start = lane + 1
  }

  (total, if total.is_nothing() { start_of(bytes) == 4 } else { is_one })
}
