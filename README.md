# writeonce
Some storage lets a bit be set cheaply, but cleared only by erasing a whole block. This package keeps registers, counters and flag sets in such cells, using codes in which many patterns stand for the same value, so most updates just set more bits. It touches no device. You pass it the cells as they are, and it returns the bits to set or says that an erase is due.

Add it to a project with `stet add DIR local/writeonce`, where DIR is this folder.

```
import local/writeonce { Layout, set_bits }

fn main() {
  // An 8-bit value that's sure to take 10 writes between erases. It needs 8 bytes.
  layout = Layout.register(bits: 8, writes: 10)
  var cells = layout.erased()  // This stands in for the bytes on your device.

  for value in [u64(200), 17, 17, 255, 0] {
    loop {
      match layout.update(cells, value) {
        :unchanged => break
        :set(mask) => set_bits(edit cells, mask)
        :erase_due => cells = layout.erased()
      }
    }

    Console.print("{layout.read(cells)}, with {layout.writes_left(cells)} writes left")
  }
}
```

demo/main.stet shows cells filling up, and uses all three kinds of layout. Build it with `stet build demo/main.stet -o tmp/demo`.

## Layouts
A layout holds a value of 1 to 64 bits, and is sized for 1 to 2^44 writes. The first update after an erase is one write, whatever its value. Writing the same value again is never a write.

| Layout | What counts as one write | Code |
|-|-|-|
| `Layout.register(bits, writes)` | Any change of value | Rivest and Shamir's code and its wider Hamming relatives |
| `Layout.counter(bits, writes)` | A rise of 1, so a rise of n is n writes. It goes from its largest value round to 0, so going down usually makes an erase due | A starting value and a tally |
| `Layout.flag_set(flags, writes)` | One flag changing, so changing n at once is n writes. Flag n is bit n of the value | A starting value, and a pool of tallies that the flags share |

| Bytes needed for | 10 writes | 100 writes | 1,000 writes |
|-|-:|-:|-:|
| 32 bits, as plain copies | 40 | 400 | 4,000 |
| A 32-bit register | 30 | 239 | 1,534 |
| A 32-bit counter | 6 | 17 | 129 |
| 16 flags | 8 | 38 | 194 |

The guarantee is for the worst series of values. That 100-write register took 266 random ones.

| Call | What it returns |
|-|-|
| `update(cells, value)` | `:unchanged`, `:set(mask)` or `:erase_due`. The mask has a byte for each byte of the cells |
| `read(cells)` | The value. Erased cells read as 0 |
| `writes_left(cells)` | How many more writes the cells are sure to take, so that you can erase early, at a good moment |
| `bytes()`, `cells()` | The layout's size, in bytes or in bits |
| `writes()` | The guarantee, which may be more than you asked for |
| `bits()`, `kind()` | What the layout holds |
| `erased()` | `bytes()` zeros |

`set_bits(edit cells, mask)` sets a mask's bits in cells that are in memory.

A call fails with `WrongSize` unless it's given exactly `bytes()` bytes, and `update` fails with `TooLarge` if the value doesn't fit. `read`, `update` and `writes_left` take time in proportion to the layout's size. Updating that 239-byte register takes about 4 µs.

## On a real device
- **Read cells with the layout that wrote them.** The cells don't record it, and even a different `writes` arranges them differently.
- **An update that's cut short by a power failure can leave a third value,** and an erase loses the value until you write it again. Every pattern reads as some value, so damage isn't detected, though later updates still work.
- **If your device erases to ones,** as flash does, invert the bytes that you read and the mask that you program. It has to allow programming a byte more than once, which flash with ECC often doesn't.

## What's proved
These hold for all three kinds of layout, at every size. The first four hold whatever the cells contain. The claims are in writeonce.stet and proved.stet.
- An update never clears a bit, and its mask has only cells of the layout that were clear.
- Once the mask's bits are set, the cells read as exactly the new value.
- `update` returns `:unchanged` exactly when the cells already read as the value.
- An update lowers `writes_left` by no more than the writes that it counts as, and only demands an erase if fewer than that are left.
- Starting from erased cells, no series of values meets an erase before it has gone past `writes()` writes, and `writes()` is at least what you asked for.
- Erased cells read as 0 and take any value that fits.
- Calls fail only for cells of the wrong size or a value that's too large. No pattern of cells can make one panic, short of running out of memory, and `update` always ends.

A width or a number of writes that's out of range, or a mask of the wrong size for `set_bits`, is checked at run time and panics. For numbers from outside, use `Width.of(n)` and `Writes.of(n)`.

## What's only tested
- The sizes: that a layout takes no more cells than plain copies would, and that sizing picks the split into digits, or the length of tally, that takes the fewest.
- Which cells stand for what, against examples that were worked by hand, and that the last byte's spare bits are ignored.
