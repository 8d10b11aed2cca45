# Notes

## Open questions about the spec
None.

## Rules that must always hold
1. What I append is what I read back, byte for byte and whatever its size, in the demo too. No fragment crosses a block boundary.
2. I'm never given a record that's damaged, incomplete or pieced together from different records, even if they hold checksums of their own.
3. Damage to one block costs me only records that touch that block, and I'm told which bytes were skipped, even if I read just one range.
4. I'm given each intact record exactly once, and no other, whether I read adjacent byte ranges, or backward, which gives the newest first.
5. If I resume where the reader says, I lose no record that could be read, and what I append can be read. I'm never told to resume an unrecognized file.
6. No bytes, however ruined, crash or hang the reader.
7. The ending that's found from the end is always the one that a full recovery gives, whatever the bytes.
8. Finishing a block moves the next record to a block boundary, and changes no earlier byte, nor which records I read back, nor their order. Reopening an undamaged log never cuts into that block.
9. An append that failed and was undone leaves none of its records, and never costs me one that's synced before or after it.
10. All that's proved of the package is proved in a program that imports it, too.

## Other rules
- A record may be empty.
- A damaged payload loses only its own record. After a damaged header, a reader doesn't search the block for another, since it could take a record's contents for a record.
- Damage means bytes that changed in place, or a file that was cut or grew. A fragment is only valid at its own offset, so inserting or removing bytes loses all that follows, and logs can't be concatenated.
- Damage at the end of a log is kept, so that it can be salvaged by hand. That includes a final fragment that's all there but fails its checksum, even if a power cut caused it.
- Zeros that an unfinished write follows are damage, and are kept. If nothing is appended after that write is cut, the next recovery cuts them too.
- Padding isn't checked, and nor is filler, apart from its header, without which the rest of its block is skipped as `bad_header`. A skip only includes either if there's damage on both sides, with no record's start between, or if a `Reader.new` starts partway through that block.
- If a crash cuts filler short after its header, resuming completes it. With less than the header, it's an unfinished write.
- A range is from its start up to, but not including, its end. A record belongs to the range that has the first byte of its first header. A range's reader reads from the start of its first block, and past its end as far as the next record.
- A reader that starts after offset 0 and sees no record start gives no position for resuming. Start it earlier.
- Reading backward from an offset is the mirror of `Reader.for_range(format, 0, offset)`. So it gives all of a record that starts before the offset, and the skip that follows that record, even beyond the offset.
- A file that's shorter than its given size is only noticed by a read that gives nothing. Reading backward from an early offset may never make one.
- An unrecognized file is one skip, whose cause is `bad_header`. Only a reader from offset 0 refuses it, so the demo's `read --start 1` exits with 0. Reading backward before 0, or the demo's `last --count 0`, refuses no file.
- A file is judged as it is now. Cutting off an unfinished write that has its only good header leaves it unrecognized until a record is appended, unless all that's left is zeros. So does filling up a torn first header with zeros. A log in the format's first version is unrecognized too.
- If a file is filled with zeros in place of a cut, its unfinished record is skipped, or delivered if all that it lacked was zeros. In a file that can't be cut at all, a failed write or sync can't be undone.
- Undoing a failed append doesn't bring back the unfinished write that it had cut off.
- The demo's `append --finish-block` finishes the block even if there were no lines.
- The memory of the demo's `append` grows with its longest line, and not with the number of lines. Of its commands, only `read` holds an unfinished write.
