# writeonce
Some storage lets a bit be set cheaply, but cleared only by erasing a whole block. This package keeps registers, counters and flag sets in such cells, using codes in which many patterns stand for the same value, so most updates just set more bits. It touches no device. You pass it the cells as they are, and it returns the bits to set or says that an erase is due. For a value that has to survive a power cut, see Durable layouts below.

Add it to a project with `stet add DIR local/writeonce`, where DIR is this folder.

```
import local/writeonce { Layout, set_bits }

fn main() {
  // An 8-bit value that's sure to take 10 writes between erases. It needs 8 bytes.
  layout = Layout.register(bits: 8, writes: 10)
  var cells = layout.erased()  // This stands in for the bytes on your device.

  for value in [u64(200), 17, 17, 255, 0] {
    loop {
      match layout.update(cells, value) {
        :unchanged => break
        :set(mask) => set_bits(edit cells, mask)
        :erase_due => cells = layout.erased()
      }
    }

    Console.print("{layout.read(cells)}, with {layout.writes_left(cells)} writes left")
  }
}
```

demo/main.stet shows cells filling up, and uses all three kinds of layout. Build it with `stet build demo/main.stet -o tmp/demo`.

## Layouts
A layout holds a value of 1 to 64 bits, and is sized for 1 to 2^44 writes. The first update after an erase is one write, whatever its value. Writing the same value again is never a write.

| Layout | What counts as one write | Code |
|-|-|-|
| `Layout.register(bits, writes)` | Any change of value | Rivest and Shamir's code and its wider Hamming relatives |
| `Layout.counter(bits, writes)` | A rise of 1, so a rise of n is n writes. It goes from its largest value round to 0, so going down usually makes an erase due | A starting value and a tally |
| `Layout.flag_set(flags, writes)` | One flag changing, so changing n at once is n writes. Flag n is bit n of the value | A starting value, and a pool of tallies that the flags share |

| Bytes needed for | 10 writes | 100 writes | 1,000 writes |
|-|-:|-:|-:|
| 32 bits, as plain copies | 40 | 400 | 4,000 |
| A 32-bit register | 30 | 239 | 1,534 |
| A 32-bit counter | 6 | 17 | 129 |
| 16 flags | 8 | 38 | 194 |

The guarantee is for the worst series of values. That 100-write register took 266 random ones, since an erase is only due when its code finds no room:
- A register splits its value into digits, each with a row of groups of labeled cells. Every digit that changes needs a group with one or two clear cells whose labels XOR to the change.
- A counter needs a clear cell in its tally for each step of the rise.
- In a flag set, each flag that changes needs a clear cell in a tally of its own, or else an unused entry of the pool.
- A counter or a flag set whose starting value is still 0 takes any value.

| Call | What it returns |
|-|-|
| `update(cells, value)` | `:unchanged`, `:set(mask)` or `:erase_due`. The mask has a byte for each byte of the cells |
| `read(cells)` | The value. Erased cells read as 0 |
| `writes_left(cells)` | How many more writes the cells are sure to take, so that you can erase early, at a good moment |
| `bytes()`, `cells()` | The layout's size, in bytes or in bits |
| `writes()` | The guarantee, which may be more than you asked for |
| `bits()`, `kind()` | What the layout holds |
| `erased()` | `bytes()` zeros |

`set_bits(edit cells, mask)` sets a mask's bits in cells that are in memory.

A call fails with `WrongSize` unless it's given exactly `bytes()` bytes, and `update` fails with `TooLarge` if the value doesn't fit. `read`, `update` and `writes_left` take time in proportion to the layout's size, and a flag set's `update` takes that time for each flag that changes. Updating that 239-byte register takes about 4 µs.

## Durable layouts
A `DurableLayout` keeps its value through a power cut. It uses two blocks of equal size, which your device erases separately. Pass both to each call, always in the same order. Nothing else has to be remembered across a restart, and reading never needs a repair first.

```
import local/writeonce { DurableLayout, set_bits }

fn main() {
  // A boot count that's sure to take 1,000 writes between erases, in two blocks of 384 bytes.
  layout = DurableLayout.counter(bits: 32, writes: 1000)
  var blocks = [layout.erased(), layout.erased()]  // These stand in for the blocks on your device.

  for _ in 0..3 {
    boots = layout.read(blocks[0], blocks[1]) + 1

    // Finish each step before you start the next.
    for step in layout.update(blocks[0], blocks[1], boots) {
      match step {
        :set(block, mask) => set_bits(edit blocks[Int(block)], mask)
        :erase(block) => blocks[Int(block)] = layout.erased()
      }
    }

    left = layout.writes_left(blocks[0], blocks[1])
    Console.print("boot {layout.read(blocks[0], blocks[1])}, with {left} writes left")
  }
}
```

The power may fail between steps or during one, leaving any subset of a mask's bits set, or any subset of a block's bits erased. The blocks then read as the value from just before that update, or as its new one. Forget the remaining steps. The next update can be to any value, and may be cut too. This relies on two things:
- **Cells read steadily after a cut.** A half-set or half-erased cell may read as either 0 or 1, but has to keep reading that way.
- **Both blocks began erased.** Blocks that hold anything else, such as another program's leftovers, read as some value and can be updated, but aren't sure to survive a cut until a reset has finished.

| Call | What it returns |
|-|-|
| `DurableLayout.register(bits, writes)`, `.counter(bits, writes)`, `.flag_set(flags, writes)` | A layout that guarantees that many writes |
| `DurableLayout.fitting(kind, bits, block_bytes)` | The layout for the most writes that fit in a block, up to 2^44. If not even one fits, it fails with `TooSmall`, which has the bytes `needed` |
| `update(first, second, value)` | At most four steps, of which at most one is an erase, or none if the blocks already read as the value. A step's block is `:first` or `:second` |
| `reset(first, second)` | At most four steps that leave both blocks erased, or none if they already are. See Resetting below |
| `read(first, second)` | The value. Two erased blocks read as 0 |
| `writes_left(first, second)` | How many more writes are sure to need no erase, if none of them is cut |
| `block_bytes()` | The size of each block. Pass exactly this many bytes, even if you gave `fitting` more |
| `writes()`, `bits()`, `kind()` | The guarantee, and what the layout holds |
| `erased()` | One block of zeros |

Writes count as they do under Layouts, and an update that erases is the first write after that erase. A cut may use up room, and can leave a counter's `writes_left` at 0 until its next update. Only erase a block when a step says to, or you may lose the value. Calls fail as an ordinary layout's do, for the first block's size, then the second's, and then the value.

| Bytes in each block for | 10 writes | 100 writes | 1,000 writes |
|-|-:|-:|-:|
| A 32-bit register | 32 | 267 | 1,662 |
| A 32-bit counter | 14 | 47 | 384 |
| 16 flags | 18 | 89 | 514 |

A block has two slots, each an ordinary layout, and a tally that says which is live. An update writes the idle slot, and then sets one cell of the tally. That needs room in both, so a block takes at most `writes()` updates. When there's no room, the update erases the other block, unless it's erased already, writes the value there, and sets one cell to mark it as the newer.

### Asking again
If you stop between two steps and ask for the same update or reset, you get exactly the steps that were left. So you can also make just the first step of each call, until there's none. A cut during a step, or asking for a different value, may cost an erase. But if the blocks began erased, a reset that's cut during a step next gives no more steps than were unfinished, counting that one.

### Resetting
**A plain write of 0 leaves earlier values in the cells,** for anyone who dumps the device. To get rid of them, or of another program's leftovers, use `reset`. It's an update to 0 that also leaves both blocks erased.

```
import local/writeonce { DurableLayout, Step, set_bits }

fn carry_out(edit blocks: [List<u8>], steps: [Step]) {
  for step in steps {
    match step {
      :set(block, mask) => set_bits(edit blocks[Int(block)], mask)
      :erase(block) => blocks[Int(block)].fill(0)
    }
  }
}

fn main() {
  layout = DurableLayout.register(bits: 16, writes: 10)
  var blocks = [layout.erased(), layout.erased()]

  carry_out(edit blocks, layout.update(blocks[0], blocks[1], 4821))
  carry_out(edit blocks, layout.update(blocks[0], blocks[1], 0))
  Console.print("erased after writing 0: {blocks.all(cells => cells == layout.erased())}")

  carry_out(edit blocks, layout.reset(blocks[0], blocks[1]))
  Console.print("erased after a reset: {blocks.all(cells => cells == layout.erased())}")
}
```

- **If a reset is cut, reset again.** The blocks read as the old value or 0, as with any update, but can read 0 while earlier values are still in the cells. It's finished when `reset` gives no steps. If its cell won't set, make its erases anyway, as described under On a real device.
- **It may erase up to three times,** however many writes are left. A cut erase of the block that has the value could leave a third value, so a reset first moves 0 to the other block, and then erases both. It never erases a block that's erased by then, even if that block has spare bits set.
- **Its erases don't count as turns.** Afterwards, the guarantee and the blocks' turns at being erased start afresh, as on a new device.

## On a real device
- **Read cells with the layout that wrote them.** The cells don't record it, and even a different `writes` can arrange them differently. `WrongSize` only catches a layout with another number of bytes.
- **Steps, and an ordinary layout's mask, are only good for the cells that they were worked out from.** Nothing else may change those cells until the last step is finished, and a step that's still queued or cached isn't finished. If two callers both get their steps and then both make them, the cells can read as a value that neither wrote. So hold a lock from before you read the cells until the last step is on the device.
- **In an ordinary layout, an update that's cut short by a power failure can leave a third value,** and an erase loses the value until you write it again. Use a durable one where that matters.
- **Every pattern reads as some value,** so damage isn't detected, though later updates still work.
- **Check each step by reading the block back,** and an ordinary layout's cells too. The package can't see the device, so no call fails for a worn cell. After a set, the mask's cells should all be set, and after an erase, every cell should be clear.
- **If an erase didn't take, drop the remaining steps.** Do the same if an update's cell won't set. The new value isn't stored, or the reset isn't finished. If you carry on past a cell that won't erase, that write and every later one can be lost with no failure.
- **If a reset's cell won't set, make its erases anyway,** from the steps that you already have. Asking again gives the same cell, and leaves your value on the device. The erases leave both blocks erased, but a cut meanwhile may leave any value.
- **Limit your retries,** and report that the value wasn't stored when they run out. A cell that won't set or erase is asked for again, so a worn device would keep a loop like the first example's going forever.
- **If your device erases to ones,** as flash does, invert the bytes that you read and the mask that you program. It has to allow programming a byte more than once, which flash with ECC often doesn't.

## What's proved
These hold for all three kinds of layout, at every size, and whatever the cells contain unless they say otherwise.

### Ordinary layouts
The claims are in writeonce.stet and proved.stet.

**Updates**
- An update never clears a bit, and its mask has only cells of the layout that were clear.
- Once the mask's bits are set, the cells read as exactly the new value.
- `update` returns `:unchanged` exactly when the cells already read as the value.
- It returns `:erase_due` exactly when there's no room, as described under Layouts, so an update that has room is made even if `writes_left` is 0. A cleverer search might find room where this one doesn't.
- An update that counts as n writes lowers `writes_left` by at most n, and only demands an erase if fewer than n are left.
- Starting from erased cells, no series of values meets an erase before it has gone past `writes()` writes, and `writes()` is at least what you asked for.
- Erased cells read as 0 and take any value that fits.

**Stored cells**
- A layout's size, and the value that each pattern of cells reads as, are the ones that arrangement.stet defines for its arguments, including how ties in sizing are broken. That file depends on no other, so a change to the code that would misread stored cells fails the proof.
- The last byte's spare bits are never set, and don't affect the value, `writes_left` or whether an erase is due. Cells count as erased whatever those bits hold.

**Sizes**
- A layout takes no more cells than plain copies would, and `bytes()` is the fewest bytes that hold them.
- For the same writes, no other split into digits of up to 46 bits makes a smaller register, and no other size of pool or tally makes a smaller flag set. That goes by this package's codes, and its own count of the writes that each is sure to take. Other codes may need fewer cells.

**Failures**
- Calls fail only for cells of the wrong size or a value that's too large, and always do then. If both are wrong, `update` fails with `WrongSize`.
- No pattern of cells can make a call panic, short of running out of memory, and `update` always ends.

### Durable layouts
The claims are in durable.stet and proved_durable.stet. Here a reset doesn't count as an update, and a block counts as erased whatever its spare bits hold.

**Power cuts**
- If both blocks began erased, a cut update or reset leaves the value from just before it, or its new value, whatever cuts came before.
- That proof assumes that steps are made in order, that cells read steadily, and that a cut changes only bits that its step would have changed. So it doesn't cover a device whose cut erase can set a cell, or disturb the other block.

**Asking again**
- After any step of an update or a reset, asking for the same one gives exactly the steps that were left.
- If both blocks began erased, a reset that's cut during a step next gives no more steps than were unfinished, counting that one, whatever cuts came before. That assumes the same of the device as the proof above.

**Updates**
- A finished update reads as exactly the new value. Each mask has only cells that are clear when its turn comes, and no spare bits.
- An update has at most four steps, and at most one erase. It has no steps exactly when the blocks already read as the value.
- If no more cuts follow, the next `writes_left` writes need no erase. Writes count as they do under Layouts.
- Erased blocks read as 0 and have `writes()` left, which is what you asked for. Their first change needs no erase.
- That first change leaves `writes() - 1` writes, whatever its value, and so does any update that erases.
- Without cuts or resets, neither block is erased twice in a row.

**Resets**
- A finished reset leaves both blocks erased, so they read as 0 and have `writes()` left. That covers the `block_bytes()` that you pass, and not the rest of a larger block on your device.
- A reset has at most four steps, and none exactly when both blocks are erased already. It never erases a block that's erased by then, and sets only clear cells.
- A reset has an erase for each block that isn't erased, so its erases alone leave both blocks erased.

**Stored cells and sizes**
- A block's size, and the value that each pair of blocks reads as, are the ones that arrangement.stet defines.
- A block takes at most three times the ordinary layout's bytes, plus two.
- `fitting` gives the same layout as asking for the most writes that fit, up to 2^44. It fails exactly when one write doesn't fit, and gives the bytes for one.

**Failures**
- The other calls fail only for a block of the wrong size or a value that's too large, and always do then. They check the first block, then the second, and then the value.
- No pattern of cells can make a call panic, short of running out of memory, and `update` and `reset` always end.

## What's checked at run time
A width or a number of writes that's out of range, or a mask of the wrong size for `set_bits`, panics. For numbers from outside, use `Width.of(n)` and `Writes.of(n)`, and check `bytes()` before you call `erased()`, since the largest layouts take terabytes.

## What's only tested
- That the arrangement is still the first version's. A proof can't notice arrangement.stet being changed along with the code, so tests/stored.tests reads 28 stored examples, and has checksums of what every width reads at ten numbers of writes, up to 1,000.
- Which cells an update picks when there's a choice, and that the spare bits don't affect that. It's compared with a plain model for up to 70 writes, from erased and damaged cells until they're worn out.
- The exact numbers from `writes()` and `writes_left`. They're proved never to promise too much, but could promise too little. In ten small layouts, they're compared with a search of every series of values. They're exact there, except that a partly used register's `writes_left` can be too low.
- That the durable arrangement is still its first version's. tests/stored_durable.tests reads 18 stored pairs of blocks, and has checksums of what every width reads at six numbers of writes.
- That a durable block's spare bits don't affect `writes_left` or an update's steps, and that no mask is empty.
- That a durable update uses an erased block without erasing it again.
- That a reset erases at most three times, and that updates after it take the same steps as on a new device.
- That a durable layout's `writes_left` counts down by exactly one, as long as each update is a single write and none is cut. It can promise too little, as after a cut, or while the second block is still erased. After an update that counts as several writes, the next may leave it the same, or even raise it.
- That a program that says `must not panic` can be released with these calls in it. slow/no_panic.sh releases one that makes every call.
- The wording of the failures, and this page's examples and tables of sizes, which show a durable 32-bit register beating plain copies. The timing above was measured by hand.
