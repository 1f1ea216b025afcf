# Reviews

## 2027-01-07, at 5727c6e
**No bug found in the program.** One sentence of README.md promised more than the program does: that a durable `writes_left` falls by exactly one for each single write. In `DurableLayout.flag_set(2, 10)`, writing 1, 2 and 3 leaves 9, 7 and 7. That's a safe answer, so the sentence is what's wrong.

### What was tried
All of it ran from a separate project that added the package with `stet add`.
- Every kind and width, at 13 numbers of writes from 1 to 1,000: 5 million ordinary updates, and 7.5 million durable updates and resets. The values included repeats, 0, the largest, falls and going round. About one durable call in six was cut, some with only the block's first byte changed, or all but that. There was no wrong value, early erase, needless erase, empty mask or panic.
- `fitting` for 64 bits, in blocks from 4 KB to 16 MB. Times grew with the size, and the slowest update took 0.3 s. Sizing for 2^56 bytes took under 0.5 s. Blocks of 0 to 2 bytes were refused, even for one bit.
- The demo, and `stet release` and `stet prove deps` in the caller's project.

### Gaps for the owner to decide
Each of these follows from a limit that README.md or a ticket names, and each could hurt a user. The layout is `DurableLayout.register(16, 10)` unless another is given.

1. **One worn cell can stop a reset for good.** Write 4821 and reset. The first step sets a cell of the second block. If that cell won't set, README.md says to drop the other steps and reset again, which gives the same steps, so 4821 is never erased. Likewise, a write of 7 or 9 needs one particular cell of the tally, and every retry asks for it again.
2. **A cut erase that sets a cell can bring back an old value.** The ticket rules that out, but README.md suggests flash, and some flash programs a block before it erases it. Write 1 to 20, and start on 21, which erases the first block. If the cut leaves that block's first three cells as 0, 0, 1, the blocks read 10.
3. **A cut reset can look finished.** Write 4821, reset, and cut after the first step. The blocks read 0, and the first still holds 4821. Only another call of `reset` shows that it's unfinished, and nothing tells a restarted device that one had begun.
4. **Leftovers make a cut unsafe long after the first update.** From two blocks with every bit set, write 1 to 10, and cut the erase for 11 so that the first block begins 0, 1, 0. The blocks read 0. No call says whether blocks are safe from this.
5. **Damage, or the wrong layout, gives a wrong value and no failure.** After writing 1, 2 and 3, a tally cell that reads as clear again gives 2. Blocks that hold 5 in `DurableLayout.register(32, 100)` read 0 in `fitting(:counter, 32, 267)`.
6. **A reset only looks at the layout's cells.** A block with only spare bits set isn't erased. Nor is one whose leftovers are all past `block_bytes()`, which for `fitting(:register, 32, 4096)` is the last 382 bytes of the device's block.
7. **An ordinary layout's cut update can leave a third value.** In `Layout.flag_set(16, 100)`, going from 256 to 260 can read 257.

## 2027-01-07, at d1db659
**No bug found.** This second review looked where the one above didn't, and left README.md alone.

### What was tried
- Every state that updates, resets and cuts can reach in 31 durable layouts of up to 4 bits and 5 writes: 2.4 million states, and over 500 million cuts. Five more layouts were stopped at 1.5 million states each. There was no third value, early erase or empty mask, and every finished reset left only zeros.
- A separate model of the ordinary arrangement, in Python. It agreed on the sizes of 960 layouts, of every kind and width and up to 20,000 writes, and on what random and all-ones cells read as.
- `fitting` for blocks of 256 and 4,096 bytes, at eight widths of each kind, written until both blocks had been erased. Each erase came exactly when due, and `writes_left` fell by one each time. In 16 MB blocks with worn slots, calls took under 0.4 s.
- Other ways to use it: the tests as JavaScript and as Wasm, a caller built for Python, layouts as constants, and `stet release` of the package. All worked, except as gap 13 says.

### More gaps for the owner to decide
None of these breaks a rule in SPEC.md, README.md or NOTES.md, but each could hurt a user. The layout is `DurableLayout.register(16, 10)` unless another is given.

8. **A reset that's always cut after one erase never finishes.** Write 4821. Call `reset`, stop after its first erase, and repeat, as README.md advises after a cut. After 1,000 tries and 1,000 erases it still gives three steps, though 4821 went with the first. A device that browns out at each erase would wear itself out. So would a caller that makes one step at a time and asks again: 1,000 such calls made 500 erases and didn't finish. The same goes for writing 11 that way, after 1 to 10.
9. **Two callers at once can store a value that neither wrote.** Write 100. Get the steps for 200 and for 300, and then carry out both lists in full. The blocks read 484. README.md doesn't say that nothing else may change the blocks between a call and its last step.
10. **A cell that won't erase loses every later write.** README.md only covers a cell that won't set. Write 1 to 20, and let cell 0 of the first block stay set through each erase. Writes of 21 to 24 each erase that block again, and leave the blocks reading 20, with no failure. With the same cell stuck after writing 4821, `reset` never gives an empty list.
11. **A cell that doesn't read steadily can undo a later, finished write.** The ticket assumes steady cells, but a cut on flash can leave a weak one. Write 100, and then 200, cut so that cell 3 is weak but reads as set. Write 300 and 400 with no cut. When cell 3 reads as clear, the blocks read 300. If it does so after a cut write of 4821 in place of those two, which set only cell 16, they read 101.
12. **Steps that land out of order can bring back an old value,** as they may in a cached file or a driver that queues writes. Write 100 and 200, and start on 300. If only its second step lands, the blocks read 100.
13. **A caller that says `must not panic` can't release a call of `update`.** With that line, a `main` that only calls `update` on an erased `Layout.register(8, 10)` with 200 fails `stet release`: "`update` may panic". `stet prove` says the same of a durable `update`, but passes `read`, `writes_left` and `reset`. No panic was seen, and the ordinary call passes under `claim never panics` or `must only panic explicitly`, so this may be the toolchain's limit. Also, a caller's `export fn` that takes a `Width` can't be built for Python, though one that takes an `Int` can.
14. **A counter that counts down erases at every other write.** Going from 1,000 down to 1 in `DurableLayout.counter(32, 1000)` took 498 erases. README.md says that going down usually makes an erase due, but not that a count of uses left should be stored as uses made.
