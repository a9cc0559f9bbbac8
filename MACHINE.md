# The machine
A reader is a text file with one instruction on each line. `name:` is a label, and `;` starts a comment.
It may have up to 2^30 instructions.

    memory 16           ; the reader gets 16 bytes of memory
    next:
      jshort 1, done    ; stop at the end of the input
      read8 r1          ; a length
      copy 0, r1        ; this faults if the length is over 16
      jmp next
    done:

The machine has:
- 16 registers, `r0` to `r15`, of 32 bits each. They start at 0. Arithmetic is unsigned, and wraps.
- As much memory as the `memory` line asks for, up to 65,536 bytes, or none without that line. It's
  little-endian, and starts as zeros.
- A stack of up to 256 calls, which is apart from memory.
- An input of up to 4,294,967,295 bytes, and a 32-bit position in it that starts at 0.

Below, R is a register and L is a label. A and B are values: a constant (`12`, `-1`, `0xff` or `'x'`), a
register, or a register with an offset (`r2+4` or `r2-1`).

| Instruction | What it does | Fault |
|-|-|-|
| `mov R, A` | R = A | |
| `add`, `sub`, `mul`, `and`, `or`, `xor` `R, A, B` | R = A op B | |
| `shl`, `shr` `R, A, B` | Shifts A by B bits. 32 or more gives 0 | |
| `div`, `rem` `R, A, B` | The quotient or the remainder | division by zero |
| `load8`, `load16`, `load32` `R, A` | Loads from address A | load from outside memory |
| `store8`, `store16`, `store32` `A, B` | Stores B at address A | store outside memory |
| `jmp L` | Jumps | |
| `jeq`, `jne`, `jlt`, `jle`, `jgt`, `jge` `A, B, L` | Jumps if A is =, ≠, <, ≤, > or ≥ B | |
| `call L` | Calls | call stack overflow |
| `ret` | Returns | return with no caller |
| `halt` | Stops with no fault, as going past the last line does | |
| `abort` | A failed assertion | abort |
| `read8`, `read16`, `read32`, `read16be`, `read32be` `R` | Reads a number from the input, little-endian unless it says `be` | read past the end of the input |
| `copy A, B` | Reads B bytes into memory at A | read past the end of the input, or else store outside memory |
| `skip A`, `seek A` | Adds A to the position, or sets it to A. It may go past the end | |
| `tell R`, `size R` | R = the position, or the input's size | |
| `jshort A, L` | Jumps if the position plus A is past the end | |

Each instruction takes one step, and `copy` takes one more for every 64 bytes. Going past the last line
takes none.
