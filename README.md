# writeonce
Some storage lets a bit be set cheaply, but cleared only by erasing a whole block. This package keeps registers, counters and flag sets in such bits, which it calls cells. Many patterns of cells stand for the same value, so most updates just set more of them. The package touches no device: you pass it the cells as they are, and it tells you what to set or erase.

Add it to a project with `stet add DIR local/writeonce`, where DIR is this folder.

## Choosing a layout
A layout says how one value is spread over some bytes.

- **Choose a `DurableLayout` if the value has to survive a power cut.** It needs two blocks of equal size, which your device erases separately.
- **Otherwise choose an ordinary `Layout`,** which is smaller and needs one block. An update that's cut short can leave a value that's neither the old nor the new one, and an erase loses the value until you write it again.

Either one holds 1 to 64 bits, and is sized for 1 to 2^44 writes between erases. Each comes in three kinds:

| Kind | What counts as one write |
|-|-|
| `register(bits, writes)` | Any change of value is one write. |
| `counter(bits, writes)` | A rise of n is n writes. The count goes from its largest value round to 0, so counting down usually makes an erase due. Store the uses made instead of the uses left. |
| `flag_set(flags, writes)` | Each flag that changes is one write. Flag n is bit n of the value. |

The first change after an erase is one write, whatever its value, and so is a durable update that erases.

| Bytes needed for | 10 writes | 100 writes | 1,000 writes |
|-|-:|-:|-:|
| 32 bits, as plain copies | 40 | 400 | 4,000 |
| An ordinary 32-bit register | 30 | 239 | 1,534 |
| An ordinary 32-bit counter | 6 | 17 | 129 |
| An ordinary set of 16 flags | 8 | 38 | 194 |
| Each block of a durable 32-bit register | 32 | 267 | 1,662 |
| Each block of a durable 32-bit counter | 14 | 47 | 384 |
| Each block of a durable set of 16 flags | 18 | 89 | 514 |

## Using an ordinary layout
Give `update` the cells and a value. It returns a mask of the bits to set, with a byte for each byte of the cells, or says that nothing has changed or that an erase is due.

```stet
import local/writeonce { Layout, set_bits }

fn main() {
  // An 8-bit value that's sure to take 10 writes between erases. It needs 8 bytes.
  layout = Layout.register(bits: 8, writes: 10)
  var cells = layout.erased()  // This stands in for the bytes on your device.

  for value in [u64(200), 17, 17, 255, 0] {
    loop {
      match layout.update(cells, value) {
        :unchanged => break
        :set(mask) => set_bits(edit cells, mask)
        :erase_due => cells = layout.erased()
      }
    }

    Console.print("{layout.read(cells)}, with {layout.writes_left(cells)} writes left")
  }
}
```

It prints:

```text
200, with 9 writes left
17, with 8 writes left
17, with 8 writes left
255, with 7 writes left
0, with 6 writes left
```

`writes_left` lets you erase early, at a good moment. demo/main.stet shows cells filling up, and uses all three kinds. Build it with `stet build demo/main.stet -o tmp/demo`.

## Using a durable layout
Pass both blocks to each call, always in the same order. `update` returns steps, each of which sets cells in the `:first` or `:second` block, or erases it. Finish each step before you start the next. Only erase a block when a step says to, or you may lose the value.

```stet
import local/writeonce { DurableLayout, Step, set_bits }

fn carry_out(edit blocks: [List<u8>], steps: [Step]) {
  for step in steps {
    match step {
      :set(block, mask) => set_bits(edit blocks[Int(block)], mask)
      :erase(block) => blocks[Int(block)].fill(0)
    }
  }
}

fn main() {
  layout = DurableLayout.counter(bits: 32, writes: 1000)
  var blocks = [layout.erased(), layout.erased()]  // These stand in for the blocks on your device.

  for _ in 0..3 {
    boots = layout.read(blocks[0], blocks[1]) + 1
    carry_out(edit blocks, layout.update(blocks[0], blocks[1], boots))
    left = layout.writes_left(blocks[0], blocks[1])
    Console.print("boot {layout.read(blocks[0], blocks[1])}, with {left} writes left")
  }

  carry_out(edit blocks, layout.update(blocks[0], blocks[1], 0))
  Console.print("erased after writing 0: {blocks.all(cells => cells == layout.erased())}")

  carry_out(edit blocks, layout.reset(blocks[0], blocks[1]))
  Console.print("erased after a reset: {blocks.all(cells => cells == layout.erased())}")
}
```

It prints:

```text
boot 1, with 999 writes left
boot 2, with 998 writes left
boot 3, with 997 writes left
erased after writing 0: false
erased after a reset: true
```

**After a power cut, forget the remaining steps.** There's nothing to remember or repair, and the next update can be to any value. A cut during a step, or asking for a different value, may cost an erase. A cut may also use up room, and can leave a counter's `writes_left` at 0 until its next update.

**Writing 0 leaves earlier values in the cells,** for anyone who dumps the device. Use `reset` to get rid of them. A reset that was cut can read as 0 while they're still there, so reset again until it gives no steps.

**Start from erased blocks.** Another program's leftovers can be read and updated, but aren't sure to survive a cut until a reset has finished.

## Other calls, and failures
`kind()` and `bits()` say what a layout holds, and `writes()` is its guarantee. An ordinary layout's size is `bytes()`, or `cells()` in bits, and a durable one's is `block_bytes()`.

`DurableLayout.fitting(kind, bits, block_bytes)` gives the same layout as asking for the most writes that fit in a block, up to 2^44. If not even one fits, it fails with `TooSmall`, which has the bytes `needed` for one.

A call fails with `WrongSize` unless it's given exactly the layout's number of bytes, even if you gave `fitting` more. `update` fails with `TooLarge` if the value doesn't fit. Sizes are checked before the value, and the first block before the second.

A check at run time panics if a width or a number of writes is out of range, or if `set_bits` gets a mask of the wrong size. For numbers from outside, use `Width.of(n)` and `Writes.of(n)`, and check the size before you call `erased()`, since the largest layouts take terabytes.

`read`, `update` and `writes_left` take time in proportion to the layout's size, and a flag set's `update` takes that time for each flag that changes. Updating the 239-byte register takes about 4 µs.

## On a real device
- **If your device erases to ones,** as flash does, invert the bytes that you read and the mask that you program. It has to allow programming a byte more than once, which flash with ECC often doesn't.
- **Check what a power cut does to it.** A durable layout allows for a cut that changes any subset of the bits that its step would have changed. It doesn't allow for a cut erase that sets a cell, or disturbs the other block. A half-set or half-erased cell may read as either 0 or 1, but has to keep reading that way.
- **Read cells with the layout that wrote them.** The cells don't record it, and even a different `writes` can arrange them differently. `WrongSize` only catches a layout with another number of bytes.
- **Every pattern reads as some value,** so damage isn't detected, though later updates still work.
- **Hold a lock from before you read the cells until the last step is on the device.** Steps and masks are only good for the cells that they were worked out from, and a step that's still queued or cached isn't finished. If two callers both get their steps and then both make them, the cells can read as a value that neither wrote.
- **Read the cells back after each set or erase.** No call fails for a worn cell. After a set, the mask's cells should all be set, and after an erase, every cell should be clear.
- **If an update's cell won't set, or its erase didn't take, drop the remaining steps.** The new value isn't stored. If you carry on past a cell that won't erase, that write and every later one can be lost with no failure.
- **If a reset's erase didn't take, drop the remaining steps too.** That can leave the value on the device. If you care more about removing it, you can make the remaining erases anyway, but a cut may then leave any value, and the reset still isn't finished.
- **If a reset's cell won't set, make its erases anyway,** from the steps that you already have, though a cut meanwhile may leave any value. Asking again gives the same cell, and leaves your value on the device.
- **Limit your retries,** and report that the value wasn't stored when they run out. A cell that won't set or erase is asked for again, so a worn device would keep a loop like the first example's going forever.

## What's proved
These hold for all three kinds, at every size, and whatever the cells contain unless they say otherwise. Cells count as erased whatever is in the spare bits that pad them to whole bytes. The claims are in writeonce.stet, durable.stet, durable/sizing.stet, proved.stet and proved_durable.stet.

### Every layout
- A mask has only cells that are clear when its turn comes, and no spare bits. After a finished update, the cells read as exactly the new value.
- `update` returns `:unchanged`, or no steps, exactly when the cells already read as the value.
- Erased cells read as 0, take any value that fits, and have `writes()` left. That's at least what you asked for, and in a durable layout exactly that.
- The next `writes_left` writes need no erase, if none of them is cut. An update that counts as n writes lowers that number by at most n.
- A layout's size, and the value that each pattern reads as, are the ones that arrangement.stet defines for its arguments. So a change to the code that would misread stored cells fails the proof.
- Calls fail exactly as described above. No pattern of cells can make one panic, short of running out of memory, and `update` and `reset` always end.

### Ordinary layouts
- An erase is due exactly when the layout finds no room, so updates can go on past the guarantee. A cleverer search might find room where these don't:
  - A register uses Rivest and Shamir's code and its wider Hamming relatives. It splits its value into digits, each with a row of groups of labeled cells. Every digit that changes needs a group with one or two clear cells whose labels XOR to the change.
  - A counter is a starting value and a tally, which needs a clear cell for each step of the rise.
  - A flag set is a starting value and a pool of tallies. Each flag that changes needs a clear cell in a tally of its own, or else an unused entry of the pool.
  - A counter or a flag set whose starting value is still 0 takes any value.
- The spare bits don't affect the value, `writes_left` or whether an erase is due.
- A layout takes no more cells than plain copies would, and `bytes()` is the fewest bytes that hold them.
- For the same writes, no other split into digits of up to 46 bits makes a smaller register, and no other size of pool or tally makes a smaller flag set. That goes by this package's own count of the writes that each is sure to take. Other codes may need fewer cells.

### Durable layouts
The first two assume that both blocks began erased, that steps are made in order, and that cuts do only what's allowed for above. They hold whatever cuts came before.

- A cut update leaves the value from just before it, or its new value. A cut reset leaves the value from just before it, or 0.
- A reset that's cut during a step next gives no more steps than were unfinished, counting that one.
- If you stop between two steps and ask for the same update or reset, you get exactly the steps that were left. So you can make just the first step of each call, until there's none.
- An update has at most four steps, and at most one is an erase. Without cuts or resets, neither block is erased twice in a row.
- The first change of erased blocks leaves `writes() - 1` writes, and so does any update that erases.
- A reset leaves both blocks erased, and its erases alone are enough for that. That covers the `block_bytes()` that you pass, and not the rest of a larger block on your device.
- A reset has at most four steps, and none exactly when both blocks are erased already. It never erases a block that's erased by then.
- A block takes at most three times the ordinary layout's bytes, plus two, and `fitting` picks the layout described above.

## What's only tested
- Cells are still arranged as in the first version. A proof can't notice arrangement.stet being changed along with the code, so tests read 28 ordinary and 18 durable stored examples, and have checksums of what every width reads at several numbers of writes, up to 1,000.
- An ordinary update picks the same cells as a plain model, for up to 70 writes, from erased and damaged cells until they're worn out.
- An ordinary layout's `writes()` and `writes_left` could promise too little. In ten small layouts, a search of every series of values finds them exact, except that a partly used register's `writes_left` can be too low. They allow for the worst series, so the 100-write register took 266 random values.
- A durable layout's `writes_left` counts down by exactly one, as long as each update is a single write and none is cut, and a block takes at most `writes()` updates. It can promise too little, as after a cut, or while the second block is still erased. After an update that counts as several writes, the next may leave it the same, or even raise it.
- The spare bits don't affect which cells an update picks, or a durable layout's steps or `writes_left`.
- No durable step has an empty mask, and an update uses an erased block without erasing it again.
- A reset may erase up to three times, however many writes are left, but no more. Updates after it take the same steps as on a new device.
- A program that says `must not panic` can be released with any of these calls in it. slow/no_panic.sh releases one that makes them all.
- The failures' wording is tested, and so are this page's examples and sizes. The timing was measured by hand.
