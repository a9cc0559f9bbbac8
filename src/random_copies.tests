// Makes up a format whose records store their length and their sum more than once, and a reader
// that compares the copies. It crashes once it has checked a text of more than four bytes.
import random { Rng }
import ./crash { Setup }
import ./field { Field }
import ./helpers { pick, setup_of }
import ./random_fields { Form, form_for }

pub data Stored { is_sum: Bool, is_copy: Bool, is_after_text: Bool, form: Form, register: Text }

// The fields are in the file's order.
pub data Format { setup: Setup, fields: List<Stored> }

// A lenient reader doesn't mind if the copies differ.
pub fn format(edit rng: Rng, is_lenient: Bool = false) -> Format {
  var fields = List<Stored>()
  var pairs: List<(Text, Text)> = [("r6", "r3")]
  var early = List<(Text, Text)>()
  for (is_sum, registers) in [(false, ["r2", "r12", "r13"]), (true, ["r3", "r14", "r15"])] {
    var kin = List<Stored>()
    for index, register in registers.first_items(1 + rng.below(3)) {
      is_copy = index > 0
      encodings = if is_sum and not is_copy {
        random_fields.of_checksums[..]
      } else {
        field.Encoding.all[..]
      }

      form = form_for(edit rng, if is_sum { 9999 } else { 99 }, encodings)
      is_after_text = (is_sum or is_copy) and rng.below(2) == 0
      if is_copy {
        other = pick(edit rng, kin)
        edit all = if is_after_text or other.is_after_text { pairs } else { early }
        all.push((register, other.register))
      }

      kin.push(Stored { is_sum, is_copy, is_after_text, form, register })
    }

    fields.append(kin)
  }

  rng.shuffle(edit fields)
  rng.shuffle(edit pairs)
  fields.sort_by(one => one.is_after_text)
  check = pick(edit rng, ["jne A, B, no", "jne B, A, no", "mov r8, A | mov r9, B | call same"])
  [header, trailer] = [(false, early), (true, pairs)].map(((is_after_text, compared)) => {
    var lines = fields
      .filter(one => one.is_after_text == is_after_text)
      .map(one => one.form.read_to(one.register))
    for (a, b) in compared {
      line: Text = if is_lenient and a != "r6" {
        "jeq A, B, on_A | add r10, r10, 1 | on_A:"
      } else {
        check
      }

      lines.push(line.replace("A", a).replace("B", b))
    }

    lines.join(" | ")
  }) else panic("there are two")

  reader = "next: {header} | mov r5, r2 | mov r6, 0 | byte: jeq r5, 0, end | read8 r7"
    + " | add r6, r6, r7 | sub r5, r5, 1 | jmp byte | end: {trailer} | jle r2, 4, next | abort"
    + " | same: jne r8, r9, no | ret | no:"
  Format { setup: setup_of(reader), fields }
}

// Its copies are those that another text would have, if one is given.
pub fn Format.record(self, text: Str, copied_text: Str? = none) -> List<u8> {
  [header, trailer] = [false, true].map(is_after_text => {
    @fields.filter(one => one.is_after_text == is_after_text).flat_map(one => {
      source = if one.is_copy { copied_text else text } else { text }
      one.form.bytes_of(if one.is_sum { source.bytes.sum(byte => Int(byte)) } else { source.size })
    })
  }) else panic("there are two")

  concat([header, text, trailer])
}

// Returns where a file's first record has its sums, or its lengths.
pub fn Format.places(self, text: Str, is_sum: Bool) -> List<Field> {
  var found = List<Field>(), at = 0
  for one in @fields {
    if one.is_sum == is_sum {
      found.push(one.form.at(at + Int(one.is_after_text) * text.size))
    }

    at += one.form.width
  }

  found
}
