# Reviews
These describe the program as it was then. The slow disk and questions 1, 3, 5 and 11 have since been fixed. On all the others, the owner has decided that the behavior stands.

## 2027-01-09, after `retime` was added
**No bug found.** All of this was tried on the built program:
- 10,840 random changes in 200 shows, before and during air. Exit codes, the order, the floated list, the timing, cuts and fills all matched a separate brute-force model.
- Six producers retiming and moving during timed playout: about 32,000 commands and 60 kills of playout, over four shows. Each cue aired once, at the last length that was accepted. None of 350 Enters was lost among changes.
- A show that's renamed, replaced, deleted, nested in another or reached by a link. A journal entry cut short at each byte. Signals, a terminal, closed input and output, and the program piped into itself.
- Odd plans, slugs, folder names and lengths. In a 24-hour show with 2,900 takes, a retime takes under 0.1 s. With 20,000 optional stories in one block, it takes 2.5 s.

Not tried: a real power cut, separate accounts, or setting the machine's clock.

### For the owner to decide
Each follows from what README.md or NOTES.md says, but could hurt a user. The likeliest come first.

1. **An unanswered `--confirm` keeps its locks after it's too late to succeed.** With stories `a b c d`, leave `retime c 0:05 --confirm` at its prompt, and play until c is next. Playout advises `cut d`, but `drop d` and `insert z 0:01 --after c` are both refused with `another producer has locked c`. Should a change let go once it can only be refused?
2. **A late length can't be entered for the story that's next.** While a is on air, `retime b 0:05` is `too late`, so timed playout leaves b at its old length, however long it really is. This is the open question in NOTES.md.
3. **A fill is advised for a block that's sure to start late.** For the plan `story a 2:00`, `break ads 0:30 at 1:00`, `story b 1:00`, `story x 0:30 optional floated`, `end at 3:00`, it says `to ads: 1:00 over; no optional story can be cut` and `to end: 0:30 under; unfloat x to be on time`. By those lengths the show already ends 0:30 late, and with x, 1:00 late. Should an overrun count against the next block?
4. **A short block can't be filled once its last story is on air.** With 4:56 to go to the break and a 4:00 spare floated, `unfloat x --before ads` is `too late`, since the break is next. Playout holds a 0:02 story for all that time. Should the place before a break stay open?
5. **Emptying the first block moves the whole show earlier.** With `story a 0:30` and `break ads 0:02 at 0:30`, `float a` says `to ads: 0:30 under`. `play` then prints `0:30 TAKE ads` at once, so every break comes 0:30 sooner after the start than planned, though the show's clock has it on time. Should playout wait?
6. **A cue that's saved but never printed counts as aired.** `play > /dev/full` exits with 3. The restart never cues the lead, and the log has it as run in full, marked `playout was interrupted`. Should a restart repeat that TAKE line?
7. **A retime stops a playout from the build before.** The retime exits with 0, and that playout exits with 3 in mid-show, saying `entry 2 of the journal is missing or damaged`. Should such a change be refused?
8. **Losing a file from the show's folder can spoil what airs, with no warning.** Without the journal's last entry, a restart airs that cue a second time. Without SHOW/locks, a second playout starts, and between them they took cues half a second early. Without the empty SHOW/drafts, which a copy by git would leave out, changes and takes stop with 3.
9. **A stalled output or a changed clock makes the timing wrong.** With playout's output blocked for 3 s, `show` said `0:01 over` of a block that was 0:03 over, and the log gave a 0:02 story 0:05. With the take's saved time put back an hour, as if the clock had jumped forward, a block that fitted was `59:58 over`.

### What README.md called proved
In a scratch copy, these five slips together still passed `stet prove`. README.md now says that each of those jobs is only tested.
- `--confirm` is inverted on its way from the command line.
- A retime's length is capped at 1:00 on its way from the command line.
- Every retime of a floated story is refused, while its locks are chosen.
- Playout saves each introduction's take and never prints it.
- Playout stops reading the journal once it has printed the timing.

## 2027-01-09, a second review of the same code
**One minor bug found.** It needs a slow disk, and loses no data.

### Bug: on a slow disk, producers hold up playout
Here strace makes each sync take 50 ms. Six producers each retime a different floated story, just before a take is due. Run it in an empty folder:
```sh
slow="strace -f --seccomp-bpf -o /dev/null -e trace=fsync -e inject=fsync:delay_exit=50000 rundown six"
{ seq -f 'story s%g 0:02' 4; seq -f 'story f%g 0:02 floated' 6; echo 'end at 0:08'; } > plan
rundown six new plan
$slow play &
sleep 1.9
for i in 1 2 3 4 5 6; do $slow retime f$i 0:03 & done
wait; rundown six log
```
- **The right answer** is `0:02 TAKE s2` and an end that's on time, which is what the same disk gives without the producers. They change nothing that airs. Rule 7 in NOTES.md says that a producer never holds up playout, and README.md says that "playout never waits for a producer".
- **The program** printed `0:03 TAKE s2`, and the log had the end `0:01 late`, in three runs of three. The time is never made up.
- **It grows with the producers and the sync time.** At 100 ms, two producers made the end 0:01 late, and six as much as 0:02. With twelve changing nonstop, 0:02 stories ran for 4.6 s, and a 0:16 show ended at 0:26. Without producers, a show at 100 ms is on time.
- **It's slight on a fast disk.** Without strace, 300 changes at once delayed a take by 0.1 s. While three large files were being written, a 0:16 show ended at 0:17 by itself and at 0:18 with six busy producers, in one run of each.

### What else was tried
All on the built program, and nothing else broke a rule:
- 3,157 runs of `new`, changes and playout, each with one system call made to fail. Every change was whole or absent, every exit with 0 was saved, and no cue aired twice.
- 2,000 pairs of changes, with the first held at `--confirm`. The second was locked out exactly when they shared a story or a neighbor, and the result was as if they had run in turn.
- Job control at a terminal (Ctrl-Z, `bg`, `fg`, Ctrl-S), answers from a shared file, plans from a pipe, and a link to the show that's repointed on air.
- Playout hearing of changes in oddly named folders, such as one that isn't UTF-8.
- Half-played shows from three earlier builds, back to the first that recorded the journal's layout.
- 86,400 stories, 1,439 breaks, and a journal of 100,000 entries. Each command took under a second, and each take about 3 ms in the largest show.

Still not tried: a real power cut, really separate accounts, or setting the machine's clock.

### More for the owner to decide
10. **Producers aren't told that playout has died.** Three seconds after it was killed, `show` still said `ON AIR` of a 0:02 story, and `0:02 over; cut c to be on time`. It looks just like a story that's running long. Should `show` and changes say that no playout is running?
11. **One producer's account can stop the show.** A change under umask 077 exits with 0, and leaves an entry that only its owner can read. Playout stops with 3 at an entry that it can't read (that refusal was injected). And README.md's common group and umask of 002 may not be enough: unless the folder is setgid, SHOW/locks gets its maker's own group, so others couldn't write to it. Should new files follow the show's folder?
12. **A yes can confirm a timing that's no longer true.** With a block 0:10 under and two 0:10 spares, `unfloat x --before a --confirm` shows `on time`. Another producer unfloats y elsewhere in that block. The yes goes through, and only then says `0:10 over`. Should it ask again?
13. **Following a cut that a colleague has already dealt with deletes the story.** Both see `cut p`. One floats p to keep it, and the other's `drop p` then removes it from the floated list, with exit code 0 and no word of that. Should `drop` say that the story was floated?
14. **The log's RAN can be almost a second out with `--manual`,** since it's the gap between two rounded times. Parts that ran for 1.85 s and 0.20 s were both logged as 0:01. Should it be rounded by itself, though the column then wouldn't add up?
15. **Playout won't start if the account has no inotify instances left** (also injected). It exits with 3, saying `too many files are open`, even on a restart in mid-show. Should it carry on without them?
