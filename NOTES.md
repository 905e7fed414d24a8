# Notes

## Open questions
SPEC.md leaves these open. Each has the answer that the program gives today.
- **What happens when a block is still over at its break?** The break starts late, and the next block has that much less time. Playout never cuts a story by itself, since the spec only proposes cuts. A station whose breaks interrupt whatever is on air needs another rule.
- **Is a break fixed to the time of day?** No, to the show's clock, which reads 0:00 when the first story airs.
- **And when a block is under?** Playout holds the last item until the break's time. With `--manual` the operator decides, and may take a break early.
- **Does a break count as "the next" story?** Yes. The story after a break can be changed until that break starts.
- **Is an introduction a story of its own?** No. It's the first part of its report's story, so the two have one name and one lock, and are required or optional together.

## Rules that must always hold
1. No story airs twice.
2. No story is skipped, or lost because it was being moved. Only a drop takes one out.
3. An introduction and its report move together, and nothing airs between them.
4. Nobody can change what has aired, what's on air or what's next.
5. A change happens whole or not at all. One that loses the race to air is refused.
6. A suggested cut is never a required story, or one that it's too late to drop.
7. A producer holds up only those who are changing the same neighbors, and never playout.

## Other rules
- Nothing is locked until the first take. After it, a story can still be put right behind the next one.
- Breaks can't be inserted, moved or dropped. A dropped story's slug can be used again, and an aired one's can't.
- Moving a story to where it already is, or next to itself, succeeds and changes nothing.
- Each block is timed as if the break before it were on time, until that break has really started.
- A part that's running long is timed as if it ended now. Times are rounded to the nearest second.
- Of cuts that lose the same time, those later in the block are suggested.
- A show that opens with a break starts its clock at that break's time.
- The show's clock keeps running while playout is down. A restart waits out what's left of the part that was on air, and then takes the next. Playing a show that's over does nothing.
- Playout stops if it can't save a take or print a cue, so nothing airs without a record.
- A cue that goes out up to half a second late makes that time up, so that small delays don't add up. One that's later still gets its whole length. The log has the time at which the save began.
- Setting the machine's clock doesn't affect a playout that's running. Setting it forward makes other commands think that the part on air is running long.
- The log never runs backward. If playout restarts with the machine's clock set back to before the last take, the show's clock carries on from that take.
- If playout is suspended while it saves a take or a restart, each change waits 2 s for it and then goes ahead.
- A running command stays with the show that it opened, even if its folder is renamed or another show takes its name. If its show is deleted, it stops with 3.
- A command that's killed may leave a file in SHOW/drafts, which nothing reads.
