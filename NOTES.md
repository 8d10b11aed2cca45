# Notes

## Open questions about the spec
None.

## Rules that must always hold
1. What I append is what I read back, byte for byte and whatever its size, in the demo too. No fragment crosses a block boundary.
2. I'm never given a record that's damaged, incomplete or pieced together from different records, even if they hold checksums of their own.
3. Damage to one block costs me only records that touch that block, and I'm told which bytes were skipped, even if I read just one range.
4. I'm given each intact record exactly once, and no other, whether I read adjacent byte ranges, or backward, which gives the newest first.
5. If I resume where the reader says, I lose no record that could be read, and what I append can be read. I'm never told to resume an unrecognized file.
6. No bytes, however ruined, crash or hang the reader.
7. The ending that's found from the end is always the one that a full recovery gives, whatever the bytes.
8. Finishing a block moves the next record to a block boundary, and changes no earlier byte, nor which records I read back, nor their order. Reopening an undamaged log never cuts into that block.
9. An append that failed and was undone leaves none of its records, and never costs me one that's synced before or after it.
10. All that's proved of the package is proved in a program that imports it, too.

## Other rules
- A damaged payload loses only its own record. A damaged header loses the rest of its block. A reader doesn't search a block for the next header, since it could then take a record's contents for a record.
- Resuming cuts off only an unfinished write. Damage at the end of a log is kept, so that it can still be salvaged by hand.
- Damage means bytes that changed in place, or a file that was cut or grew. A fragment is only valid at its own offset, so inserting or removing bytes loses all that follows, and logs can't be concatenated.
- A log that ends in zeros, from where a header should be, has an unfinished write. A wiped last block looks the same, so it's reported that way too.
- Zeros that an unfinished write follows are damage, and are kept. If nothing is appended after that write is cut, the next recovery cuts them too.
- A final fragment that's all there but fails its checksum is damage, even if a power cut caused it.
- Padding isn't checked, and damage to it isn't reported. The same goes for filler, apart from its header, without which the rest of its block is skipped as `bad_header`.
- Damage on both sides of padding or filler is one skip, which includes it, unless a record is seen to start between them.
- A record may be empty.
- A range is from its start up to, but not including, its end. A record belongs to the range that has the first byte of its first header.
- A reader that starts after offset 0 and sees no record start gives no position for resuming. Start it earlier.
- A file that can't be cut can be filled with zeros up to `format.next_boundary(size)`, and resumed there. Its unfinished record is then skipped, or delivered if all that it lacked was zeros. A failed write or sync can't be undone in such a file, so a power cut can lose records that are synced after one.
- Undoing a failed append doesn't bring back the unfinished write that it had cut off.
- An unrecognized file is one skip, whose cause is `bad_header`. Only a reader from offset 0 refuses it, so the demo's `read --start 1` exits with 0.
- A file is judged as it is now. Cutting off an unfinished write that has its only good header leaves it unrecognized until a record is appended, unless all that's left is zeros. So does filling up a torn first header with zeros.
- Reading backward from an offset is the mirror of `Reader.for_range(format, 0, offset)`. So it gives all of a record that starts before the offset, and the skip that follows that record, even beyond the offset. Before 0 it gives nothing, and refuses no file.
- A file that's shorter than its given size is only noticed by a read that gives nothing. Reading backward from an early offset may never make one.
- The demo's `last --count 0` has printed enough before it reads anything, so it refuses no file.
