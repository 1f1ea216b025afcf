# Notes

## Open questions
- **What is one write to a counter or a flag set?** SPEC.md doesn't say. If every update could go to any value, they would need as many cells as a register, and there would be no point in them. So a counter that rises by n has made n writes, and so has a flag set in which n flags change. The first update after an erase is one write, whatever its value. For a register, every update is one write. So `Layout.counter(32, 1000)` demands an erase on its second update if it goes from 1 to 1,001, as `Layout.flag_set(16, 10)` does from 1 to 0xffff. The alternative is to count every update as one write, at a register's size.
- **May a counter go down?** SPEC.md doesn't say. It counts like an odometer, from its largest value round to 0. So a lower value is a rise most of the way round, which usually makes an erase due. A narrow counter spends its writes instead: going from 5 to 4 takes 255 of `Layout.counter(8, 1000)`'s. The alternative is for `update` to fail, which would also stop the count from going round to 0.
- **Must an update survive a power cut?** SPEC.md doesn't ask for that, and it doesn't. If only some of an update's bits get set, the cells may read as a third value. That can flip a flag that wasn't being changed: in `Layout.flag_set(16, 100)`, going from 256 to 260 can leave 257. The alternative is a cell that marks each write as complete, which takes more room and a new arrangement.
- **Should cells say which layout wrote them?** SPEC.md doesn't ask for that, and they don't. Another layout with as many bytes can read a wrong value and not fail: 123456789 in `Layout.register(32, 100)` reads as 146053269 in `Layout.register(33, 100)`. The alternative is a few cells that identify the layout, in a new arrangement.
- **Must an update use every pattern that could hold the value?** SPEC.md only asks for the guaranteed writes, so it doesn't. Past the guarantee, an erase can be due although some other cells would have done, such as three cells of a register's group, or a clear bit of a counter's starting value. The alternative is to search for those too, which would put off some erases and leave stored cells readable.

## Rules that must always hold
1. An update never clears a bit.
2. After an update, the cells read as exactly the new value.
3. Writing the value that's already there uses nothing, even when the cells are worn out.
4. An erase is never demanded before the guaranteed number of writes has been made.
5. A layout guarantees at least as many writes as were asked for.
6. Erased cells read as 0 and take any value, so one erase is always enough.

## Other rules
- The same arguments must always give the same arrangement of cells, since stored cells outlive a version of the package. That includes how sizing breaks ties. arrangement.stet defines it, and neither that file's meaning nor the answers in tests/stored.tests and tests/stored.txt may change.
- Cell n is bit n % 8 of byte n / 8, counting from the lowest. Spare bits in the last byte are never read or set.
- An erase is only due when the code finds no room, so updates go on past the guarantee for as long as they fit. README.md says what room each code looks for.
- An update is all or nothing. If part of a value doesn't fit, no bits are returned.
- If the cells are the wrong size and the value is too large as well, the failure is `WrongSize`.
