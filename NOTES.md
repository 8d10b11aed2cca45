# Notes

## Open questions about the spec
- **Does the format have to match an existing one?** The spec names none, so this package has its own. It resembles LevelDB's, which can't tell whether two fragments belong together.
- **What is an "intact" record?** Here it's one whose own bytes are undamaged, with no damaged header before it in its first block. A reader doesn't search a block for the next header, since it could then take a record's contents for a record.
- **Should resuming cut off damage at the end of a log?** Here it doesn't. Only an unfinished write is cut, so that damaged bytes can still be salvaged by hand.

## Rules that must always hold
1. What I append is what I read back, whatever its size, and no fragment crosses a block boundary.
2. I'm never given a record that's damaged, incomplete or pieced together from different records.
3. Damage to one block costs me only records that touch that block, and I'm told which bytes were skipped.
4. Readers of adjacent byte ranges deliver each intact record exactly once between them.
5. If I resume where the reader says, I lose no record that could be read, and what I append can be read.
6. No bytes, however ruined, crash or hang the reader.
