# Notes

## Rules that must always hold
1. No story airs twice, and none is skipped.
2. Until it's dropped, a story is in exactly one place, the running order or the floated list, whatever races or crashes happen. Only a drop, a float or `unfloat --for` takes one out of the order.
3. An introduction and its report stay together, and nothing airs between them.
4. A story never airs while it's floated, and one that has aired is never floated.
5. Nobody can change what has aired, what's on air or what's next.
6. A change happens whole or not at all. One that loses the race to air is refused.
7. A change that exits with 0 has been saved. From then on the timing, playout and the log all go by it, even after a restart.
8. A retime changes just the lengths that it gives, and no other story.
9. A suggested cut or fill is never a required story, and a cut is never one that it's too late to drop.
10. All the advice shown at one time can be followed together. Its fills then put no block over, and if every part runs to its length, no break is later than its line said.
11. A producer holds up only those who are changing the same neighbors or want the same story. Playout never waits for one, and however many there are, they cost a take two syncs at most.
12. The cue that playout says it's standing by with is the first that it takes, whatever producers do meanwhile.
13. A playout that never took a cue leaves nothing locked.
14. Timed playout never takes a break before its time, counted from the show's start.
15. Accounts in SHOW's group can use whatever each other's commands leave there, even killed ones.

## Other rules
### Plans and changes
- Any story's line in a plan may end with `floated`, and it still comes before the `end` line.
- `new` is refused even if the show that's there is damaged.
- An introduction and its report have one slug and one lock, and are required or optional together.
- Breaks can't be inserted, moved, retimed or dropped. A dropped story's slug can be used again, and an aired or floated one's can't.
- A story can be put right behind the one that's next. A break counts as the next item, so the story after it can be changed until that break starts.
- Moving a story to where it already is, or next to itself, succeeds and changes nothing.
- Stories that are floated join the end of the floated list, in running order. One there has no neighbors, and is only locked by a change that brings it back, retimes it or drops it. Once the show is over it's too late for those, and the log names it as never aired.
- A retime can't take an introduction away, since `--intro 0:00` isn't a length.
- A change only leaves its prompt unanswered for being too late. An insert whose slug another producer has used meanwhile keeps waiting, since that story may yet be dropped.
- Unfloating a slug that the show doesn't have is refused with `isn't floated`, and inserting a floated one with `is floated`.
- If the same option is given twice, the last one counts. So for `unfloat`, `--after a --after b` is one option and not several.

### Timing and advice
- The show's clock reads 0:00 when a story that opens the show airs, and keeps running while playout is down.
- In a show that opens with a break, the clock reads that break's time when it's taken. So `--manual` needn't wait for it, and if timed playout stalls past it, the whole show moves later and is logged as on time. The timing doesn't count down during that standby.
- A part that's running long is timed as if it ended now. Times are rounded to the nearest second.
- Being under isn't carried into the next block, and backtimes always count from the block's own break.
- Of cuts that lose the same time, those later in the block are suggested. Between equal fills, the tie goes against the last story in the floated list that only one of them has.
- A block is offered no fill once its break is next, and the stories that would have fitted are left for later blocks.
- The timing ends by naming any required stories that are floated. Playout prints it too, after each change or take that alters it.

### Playout
- If a block is over, its break starts late. If it's under, timed playout holds its last item until the break's time, while with `--manual` the operator may take the break early.
- Playout stops with 3 if it can't save a take or a standby, or print a cue, so nothing airs without a record.
- If playout stops before any take, a restart begins the standby again. If the show is over, `play` only says so.
- A restart says what's on air. It waits out what's left of the part that was on air, even one whose cue was saved and never printed, and then takes the next. The log marks that story as interrupted only once playout restarts, and never marks the end of the show.
- The log never runs backward. If playout restarts with the machine's clock set back to before the last take, the show's clock carries on from that take.
- If playout is suspended while it saves a take, a restart or a standby, each change waits for it for 2 s, or for six syncs if those take longer, and then goes ahead.

### The show's folder
- A running command stays with the show that it opened, even if its folder is renamed or another show takes its name. If its show is deleted, it stops with 3.
- A command that's killed may leave a file in SHOW/drafts, or for `new`, an empty folder SHOW/drafts-…. Nothing reads those, and the group can delete them. Nothing else in SHOW may be deleted: changes and takes need SHOW/drafts, and a second playout can start once SHOW/locks is gone.
