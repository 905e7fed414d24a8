# Notes

## Open questions
SPEC.md leaves these open. Each has the answer that the program gives today.
- **What happens when a block is still over at its break?** The break starts late, and the next block has that much less time. Playout never cuts a story by itself, since the spec only proposes cuts. A station whose breaks interrupt whatever is on air needs another rule.
- **Is a break fixed to the time of day?** No, to the show's clock, which reads 0:00 when the first story airs.
- **And when a block is under?** Playout holds the last item until the break's time. With `--manual` the operator decides, and may take a break early.
- **Does a break count as "the next" story?** Yes. The story after a break can be changed until that break starts.
- **Is an introduction a story of its own?** No. It's the first part of its report's story, so the two have one name and one lock, and are required or optional together.
- **Should a restart repeat a cue that may never have been printed?** No, since it might air twice. So if playout dies or loses its output between saving a cue and printing it, the log has that cue as aired, and the restart waits out its length. The log marks it only once playout restarts, and never if it's the end of the show. The alternative is to ask the operator.
- **Is the first story "next" while `--manual` waits for the first Enter?** No. Nothing is locked until the first take, so a producer can still change what that Enter takes. The alternative is to lock it as soon as playout starts.
- **When did a cue air, if the disk or the output stalled?** The log has the time at which its save began, and until the next take the timing leaves the stall out. Recording when it was printed would take a second entry for each cue.
- **What if the machine's clock is set during a show?** A playout that's running ignores it, but other commands don't. Set forward, they think that the part on air is running long, and may suggest needless cuts. Set back, they miss a part that is. The alternative is to save the time since boot with each take.

## Rules that must always hold
1. No story airs twice.
2. No story is skipped, or lost because it was being moved. Only a drop takes one out.
3. An introduction and its report move together, and nothing airs between them.
4. Nobody can change what has aired, what's on air or what's next.
5. A change happens whole or not at all. One that loses the race to air is refused.
6. A suggested cut is never a required story, or one that it's too late to drop.
7. A producer holds up only those who are changing the same neighbors, and never playout.

## Other rules
- A story can be put right behind the one that's next.
- Breaks can't be inserted, moved or dropped. A dropped story's slug can be used again, and an aired one's can't.
- Moving a story to where it already is, or next to itself, succeeds and changes nothing.
- Each block is timed as if the break before it were on time, until that break has really started.
- A part that's running long is timed as if it ended now. Times are rounded to the nearest second.
- Of cuts that lose the same time, those later in the block are suggested.
- A show that opens with a break starts its clock at that break's time.
- The show's clock keeps running while playout is down. A restart waits out what's left of the part that was on air, and then takes the next. Playing a show that's over does nothing.
- Playout stops if it can't save a take or print a cue, so nothing airs without a record.
- A cue that goes out up to half a second late makes that time up, so that small delays don't add up. One that's later still gets its whole length.
- The log never runs backward. If playout restarts with the machine's clock set back to before the last take, the show's clock carries on from that take.
- If playout is suspended while it saves a take or a restart, each change waits 2 s for it and then goes ahead.
- A running command stays with the show that it opened, even if its folder is renamed or another show takes its name. If its show is deleted, it stops with 3.
- A command that's killed may leave a file in SHOW/drafts, which nothing reads. Nothing else in SHOW may be deleted: changes and takes need that folder, a second playout can start once SHOW/locks is gone, and the loss of the journal's last entries can't be noticed.
