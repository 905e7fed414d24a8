# Reviews

## 2027-01-09, after `retime` was added
**No bug found.** All of this was tried on the built program:
- 10,840 random changes in 200 shows, before and during air. Exit codes, the order, the floated list, the timing, cuts and fills all matched a separate brute-force model.
- Six producers retiming and moving during timed playout: about 32,000 commands and 60 kills of playout, over four shows. Each cue aired once, at the last length that was accepted. None of 350 Enters was lost among changes.
- A show that's renamed, replaced, deleted, nested in another or reached by a link. A journal entry cut short at each byte. Signals, a terminal, closed input and output, and the program piped into itself.
- Odd plans, slugs, folder names and lengths. In a 24-hour show with 2,900 takes, a retime takes under 0.1 s. With 20,000 optional stories in one block, it takes 2.5 s.

Not tried: a real power cut, separate accounts, or setting the machine's clock.

### For the owner to decide
Each follows from what README.md or NOTES.md says, but could hurt a user. The likeliest come first.

1. **An unanswered `--confirm` keeps its locks after it's too late to succeed.** With stories `a b c d`, leave `retime c 0:05 --confirm` at its prompt, and play until c is next. Playout advises `cut d`, but `drop d` and `insert z 0:01 --after c` are both refused with `another producer has locked c`. Should a change let go once it can only be refused?
2. **A late length can't be entered for the story that's next.** While a is on air, `retime b 0:05` is `too late`, so timed playout leaves b at its old length, however long it really is. This is the open question in NOTES.md.
3. **A fill is advised for a block that's sure to start late.** For the plan `story a 2:00`, `break ads 0:30 at 1:00`, `story b 1:00`, `story x 0:30 optional floated`, `end at 3:00`, it says `to ads: 1:00 over; no optional story can be cut` and `to end: 0:30 under; unfloat x to be on time`. By those lengths the show already ends 0:30 late, and with x, 1:00 late. Should an overrun count against the next block?
4. **A short block can't be filled once its last story is on air.** With 4:56 to go to the break and a 4:00 spare floated, `unfloat x --before ads` is `too late`, since the break is next. Playout holds a 0:02 story for all that time. Should the place before a break stay open?
5. **Emptying the first block moves the whole show earlier.** With `story a 0:30` and `break ads 0:02 at 0:30`, `float a` says `to ads: 0:30 under`. `play` then prints `0:30 TAKE ads` at once, so every break comes 0:30 sooner after the start than planned, though the show's clock has it on time. Should playout wait?
6. **A cue that's saved but never printed counts as aired.** `play > /dev/full` exits with 3. The restart never cues the lead, and the log has it as run in full, marked `playout was interrupted`. Should a restart repeat that TAKE line?
7. **A retime stops a playout from the build before.** The retime exits with 0, and that playout exits with 3 in mid-show, saying `entry 2 of the journal is missing or damaged`. Should such a change be refused?
8. **Losing a file from the show's folder can spoil what airs, with no warning.** Without the journal's last entry, a restart airs that cue a second time. Without SHOW/locks, a second playout starts, and between them they took cues half a second early. Without the empty SHOW/drafts, which a copy by git would leave out, changes and takes stop with 3.
9. **A stalled output or a changed clock makes the timing wrong.** With playout's output blocked for 3 s, `show` said `0:01 over` of a block that was 0:03 over, and the log gave a 0:02 story 0:05. With the take's saved time put back an hour, as if the clock had jumped forward, a block that fitted was `59:58 over`.

### What README.md called proved
In a scratch copy, these five slips together still passed `stet prove`. README.md now says that each of those jobs is only tested.
- `--confirm` is inverted on its way from the command line.
- A retime's length is capped at 1:00 on its way from the command line.
- Every retime of a floated story is refused, while its locks are chosen.
- Playout saves each introduction's take and never prints it.
- Playout stops reading the journal once it has printed the timing.
