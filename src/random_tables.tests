// Makes up a file of rows that are all alike, as a picture's or a sound's are, and a reader that
// crashes once it has read them. The header says how large the parts of a row are, and how many
// rows there are. The crash needs no row, so a good result is known without any search.
import random { Rng }
import ./crash { Setup }
import ./helpers { setup_of }

pub data Table { setup: Setup, bytes: List<u8>, row_size: Size, size_with_no_rows: Size }

// r1 is the count, r2 to r4 are the parts' sizes, r5 is their sum, and r6 is how much has been
// read.
pub table Count  | is_in_bytes: Bool | before_row: Str   | after_row: Str {
  rows_down      | false             | "jeq r1, 0, end"  | "sub r1, r1, 1 | jmp row"
  rows_up        | false             | "jge r6, r1, end" | "add r6, r6, 1 | jmp row"
  rows_at_end    | false             | ""                | "sub r1, r1, 1 | jne r1, 0, row"
  bytes_down     | true              | "jeq r1, 0, end"  | "sub r1, r1, r5 | jmp row"
  while_row_fits | true              | "jlt r1, r5, end" | "sub r1, r1, r5 | jmp row"
  bytes_up       | true              | "jge r6, r1, end" | "add r6, r6, r5 | jmp row"
}

pub fn sample(seed: u32, count: Count, is_count_first: Bool) -> Table {
  var rng = random.new(seed)
  sizes = List.filled_by(1 + rng.below(3), _ => u8(2 + rng.below(60)))
  row_size = sizes.sum(size => Int(size))
  row_count = 20 + rng.below(40)

  var read_sizes = "", read_row = ""
  for index, size in sizes {
    register = "r{index + 2}"
    read_sizes.add("read8 {register} | jne {register}, {size}, no | add r5, r5, {register} |")
    read_row.add("{read_part(edit rng, register)} |")
  }

  number = u16(if count.is_in_bytes { row_count * row_size } else { row_count }).le_bytes()
  (read_header, header) = if is_count_first {
    ("read16 r1 | {read_sizes}", concat([number, sizes]))
  } else {
    ("{read_sizes} | read16 r1", concat([sizes, number]))
  }

  var reader = "memory 16 | {read_header} | row: {count.before_row} | {read_row} {count.after_row}"
    + " | end: read8 r7 | jne r7, '!', no | abort | no:"
  var bytes = concat([header, "-".repeat(row_count * row_size), "!"])

  // Some files begin with their own length.
  if rng.below(2) == 0 {
    reader = "read16 r1 | size r7 | jne r7-2, r1, no | {reader}"
    bytes = concat([u16(bytes.size).le_bytes(), bytes])
  }

  size_with_no_rows = bytes.size - row_count * row_size
  Table { setup: setup_of(reader), bytes, row_size, size_with_no_rows }
}

fn read_part(edit rng: Rng, size: Str) -> Text {
  match rng.below(3) {
    0 => "skip {size}"
    1 => "copy 0, {size}"
    else => "mov r8, {size} | in_{size}: read8 r7 | sub r8, r8, 1 | jne r8, 0, in_{size}"
  }
}
