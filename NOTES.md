# Notes

## Open questions
None.

## Rules that must always hold
1. No story airs twice.
2. No story is skipped, or lost because it was being moved. Only a drop, a float or `unfloat --for` takes one out of the order.
3. An introduction and its report move together, and nothing airs between them.
4. Nobody can change what has aired, what's on air or what's next.
5. A change happens whole or not at all. One that loses the race to air is refused.
6. A suggested cut is never a required story, or one that it's too late to drop.
7. A producer holds up only those who are changing the same neighbors or want the same story. Playout never waits for one, and however many there are, they cost a take two syncs at most.
8. The cue that playout says it's standing by with is the first that it takes, whatever producers do meanwhile.
9. A playout that never took a cue leaves nothing locked.
10. A change that exits with 0 has been saved.
11. Until it's dropped, a story is in exactly one place, the running order or the floated list, with its introduction, whatever races or crashes happen.
12. A story never airs while it's floated, and one that has aired is never floated.
13. All the fills suggested at one time can be brought back together, and they put no block over.
14. A suggested fill is never a required story.
15. A retime changes just the lengths that it gives, both or neither, and no other story.
16. Once a retime has exited with 0, the timing, playout and the log all go by it, even after a restart.
17. If all the advice shown at one time is followed, and every part runs to its length, no break is later than its line said.
18. Accounts in SHOW's group can use whatever each other's commands leave there, even killed ones.
19. Timed playout never takes a break before its time, counted from the show's start.

## Other rules
- A break is fixed to the show's clock, which reads 0:00 at the show's start, and not to the time of day. A show that opens with a story starts when that airs.
- If a block is still over at its break, the break starts late, and the next block has that much less time. Playout never cuts a story by itself.
- If a block is under, playout holds its last item until the break's time. With `--manual` the operator decides, and may take a break early.
- A break counts as the next item, so the story after it can be changed until that break starts.
- An introduction is the first part of its report's story. The two have one name and one lock, and are required or optional together.
- A restart never repeats a cue that was saved, even one that was never printed. The log has that cue as aired, and the restart waits out its length. The log marks it only once playout restarts, and never if it's the end of the show.
- A story can be put right behind the one that's next.
- A standby is saved in the journal, so playout stops with 3 before its first take if it can't save that.
- Breaks can't be inserted, moved, retimed or dropped. A dropped story's slug can be used again, and an aired or floated one's can't.
- Moving a story to where it already is, or next to itself, succeeds and changes nothing.
- A retime locks only its own story. That also holds up a change that needs the story as a neighbor, but not a retime of the story beside it.
- A change only leaves its prompt unanswered for being too late. An insert whose slug another producer has used meanwhile keeps waiting, since that story may yet be dropped.
- A retime of a story that's next, on air or aired is too late, even if it would change nothing.
- A retime can't take an introduction away, since `--intro 0:00` isn't a length.
- A part that's running long is timed as if it ended now. Times are rounded to the nearest second.
- Of cuts that lose the same time, those later in the block are suggested.
- A block is offered no fill once its break is next, and the stories that would have fitted are left for later blocks.
- Unfloating a slug that the show doesn't have is refused with `isn't floated`, and inserting a floated one with `is floated`.
- If the same option is given twice, the last one counts. So for `unfloat`, `--after a --after b` is one option and not several.
- A floated story's line in a plan comes before the `end` line, like any other.
- In a show that opens with a break, the clock reads that break's time when it's taken. So `--manual` needn't wait for it, and if timed playout stalls past it, the whole show moves later and is logged as on time.
- The timing doesn't count down while timed playout stands by.
- The show's clock keeps running while playout is down. A restart waits out what's left of the part that was on air, and then takes the next.
- Playout stops if it can't save a take or print a cue, so nothing airs without a record.
- A cue that goes out up to half a second late makes that time up, so that small delays don't add up. One that's later still gets its whole length.
- The log never runs backward. If playout restarts with the machine's clock set back to before the last take, the show's clock carries on from that take.
- If playout is suspended while it saves a take, a restart or a standby, each change waits 2 s for it and then goes ahead. On a disk so slow that six syncs take longer, it waits for that long, since playout may only be slow too.
- A running command stays with the show that it opened, even if its folder is renamed or another show takes its name. If its show is deleted, it stops with 3.
- A command that's killed may leave a file in SHOW/drafts, or for `new`, an empty folder SHOW/drafts-…. Nothing reads those, and the group can delete them, though unless SHOW is setgid an empty one may not have its group yet. Nothing else in SHOW may be deleted: changes and takes need that folder, a second playout can start once SHOW/locks is gone, and the loss of the journal's last entries can't be noticed.
