# Notes

## Open questions about the spec
- **What is a "delay allowance"?** It's taken to be the total time that one process may be held, over all of its pauses, groups and files. It isn't refilled. Each single pause has a shorter limit of its own.
- **Which programs may be paused?** Any process that's reading a file that the operator names, unless the operator lists the processes too. Readers of other files are never touched.

## Rules that must always hold
1. The rearmost reader in a group is never paused.
2. No reader is held beyond its delay allowance.
3. A reader that seeks backward, stalls or changes files leaves its group.
4. Only readers of the very same file are grouped.
5. Nobody is left paused, even if this program is killed or frozen.
6. A reader is only paused for being too far ahead of its own group.
