# rundown
Lets producers rearrange a live news running order from separate commands, while a playout process steps through it and locks what's about to air. It runs on Linux.

    stet build && cp tmp/main tmp/rundown && PATH="$PWD/tmp:$PATH"

## Try it
```sh
cd "$(mktemp -d)"
cat > plan <<END
story headlines 0:03
story fire      0:06 intro 0:02   # a report, with its introduction
story council   0:05
story panda     0:04 optional
break ads       0:03 at 0:17
story weather   0:04
story chess     0:01 optional floated   # a spare, with no place in the order
end at 0:26
END

rundown six new plan                    # to ads: 0:03 over; cut panda to be 0:01 under
rundown six play &                      # 0:00 TAKE headlines
sleep 1
rundown six move fire --after council   # refused, since fire is next
rundown six drop panda                  # to ads: 0:01 under; unfloat chess to be on time
rundown six unfloat chess --before ads  # to ads: on time
rundown six insert otter 0:02 --optional --after weather
rundown six show
wait
rundown six log
```
A plan is UTF-8, and has the three kinds of line above. Any story's line may end with `floated`. Times are M:SS or H:MM:SS, from 0:01 to 24:00:00, and `at` counts from the top of the show. A slug has ASCII letters, digits, `-` and `_`.

| `rundown SHOW …` | What it does |
|-|-|
| `new PLAN` | Creates the show in the folder SHOW. It's refused if there's one already, even a damaged one |
| `show` | Prints the order, what's locked, and each story's backtime: when it has to start for its break to be on time. The floated stories come below the end |
| `insert SLUG LENGTH PLACE` | Adds a story. PLACE is `--before SLUG` or `--after SLUG`. It also takes `--intro LENGTH` and `--optional` |
| `move SLUG PLACE` | Moves a story, with its introduction |
| `drop SLUG…` | Takes out all of these stories, or none. They may be floated ones, until the show is over |
| `float SLUG…` | Takes all of these stories out of the order, or none, and keeps them at the end of the floated list |
| `unfloat SLUG PLACE` | Brings a floated story back, unchanged. With `--for OTHER` instead of a PLACE, it takes OTHER's place, and OTHER is floated |
| `retime SLUG LENGTH` | Gives a story's report a new length, and leaves it where it is. `--intro LENGTH` also sets its introduction's, or gives it one. It's too late once the story is next, or for a floated one, once the show is over |
| `play` | Prints a TAKE line as each part goes to air: by the clock, or with `--manual` at each Enter. Run it again to carry on after a crash. If the show is over, it only says so |
| `log` | Prints what really aired, how long it ran, and how late each break was. Once the show is over, it names the floated stories as never aired |

While `--manual` waits for its first Enter, the first item is next, and playout says which cue it's standing by with. Timed playout stands by too if the first item is a break or the end, and takes it at its time, counted from when it says so. If playout stops before any take, that item is open again, and a restart begins the wait again.

After a change, both the producer and playout see how far over or under each block is, and which optional stories would make it fit with the least time lost. Nothing is cut until a producer drops it. Whatever a block would still be over by after those cuts counts against the next block, and so on down the show. Being under isn't carried, and backtimes always count from the block's own break.

A block that's under, and still open, is offered the optional floated stories that fill the most time without putting it over. Earlier blocks choose first, and a tie goes against the last story in the list that only one choice has. Nothing comes back until a producer unfloats it. A required story is never suggested, but the timing ends by naming any that are floated.

With `--confirm`, a change holds its locks, shows its effect and asks first. If it becomes too late while it waits, as it can through a standby, it lets go within a second and is refused without an answer.

The exit code is 1 if a command was refused and changed nothing, 2 for a mistake in the command line or the plan, and 3 for trouble with files, input or output. After a 3, use `show` to see whether the change was made.

## Sharing a show between accounts
Put the accounts in one group, and give that group the show's folder before you create the show:
```sh
mkdir six && chgrp news six && chmod 2770 six
rundown six new plan
```
Whatever the umask, all that a command creates inside SHOW gets SHOW's group and its read and write permissions, and folders get its search permissions too. An account that can't give that group goes ahead without it. The setgid bit, which is the 2 above, is optional. With it, even that account's files get the group, and so does the empty draft that a killed command may leave.

Commands never change SHOW itself or the files that are already there. So to share a show that exists, run `chgrp -R news six && chmod -R g+rwX six`.

## How the processes cooperate
There's no server. They share the show's folder, which should be on a local disk.
- **Locks** are the kernel's, on one byte of SHOW/locks for each item, so a dead process leaves none. Playout holds the item on air and the next. A change holds its story and the neighbors of its old and new places, and gives up after waiting 2 s for another producer. A retime holds just its story. A floated story has no neighbors, and is only locked by a change that brings it back, retimes it or drops it.
- **The journal** has a numbered file for each change and take. An atomic rename picks one winner for each number, and the loser is judged again. So playout never waits for a producer, even a suspended one, whose change is refused if air gets there first. A change also holds back its rename while playout is saving, so a take loses one race at most. Playout hears of changes through inotify.
- **A standby** is a journal entry together with a lock that playout holds. The entry settles its race with a change to the first item, and the lock ends it when playout does.
- **A cue is saved before it's printed,** so no crash repeats it. A crash between the two loses that cue's TAKE line. The restart then says that the show is over, or else says what's on air, and the log marks that story as interrupted.

## Limits
- **A slow disk delays each cue by three syncs, and producers can add two more,** however many they are. Playout makes up half a second, so with syncs of up to 90 ms, every TAKE line reads as it would without producers. On a slower disk, a cue that's over half a second late makes the rest of its block late too. If playout alone stalls for over 2 s in a save, changes stop giving way to it.
- **Setting the machine's clock during a show misleads the producers' timing,** though a playout that's running ignores it. Set forward, the other commands think that the part on air is running long, and may suggest needless cuts. Set back, they miss a part that is.
- **A stalled cue is logged from when its save began,** and not from when it went out. If the disk or the output stalls, the timing also leaves that out until the next take.
- **Builds from before `retime` take one for damage to the journal,** so upgrade playout and all the producers together.
- **Builds from before `float` can't share a show with this one.** They overlook a plan's floated stories, and take a float or an unfloat for damage to the journal.

## What's proved
The proofs cover one process at a time, and the running order as that process has read it. "Aired" means recorded as aired, even if a crash lost the TAKE line. It isn't proved that the program never panics or hangs.

Of the running order, for any sequence of changes and takes:
- No story, introduction or report airs twice, and what has aired is the top of the order with nothing skipped.
- No other item airs between an introduction and its report.
- The record of what aired is only added to. A take records just its own time, and nothing rewrites an earlier one.
- The rules allow a change exactly when all of these hold. A change that they refuse alters nothing.
  - Each story that it moves, drops, floats or retimes is in the order, and isn't aired, on air or next. But a floated story can be dropped or retimed until the show is over.
  - Its place is before the end, and after anything that's aired, on air or next.
  - A story that it brings back is floated, and a new story's slug is in neither the order nor the floated list.
- A move, an insert or an unfloat puts its story right beside the neighbor that it names, or with `--for` just where the other story was, and the rest keep their order. An insert adds just its story, and a drop or a float takes out just those that it names.
- A story is never both in the order and floated, or in either twice. Only a drop loses one, only a retime alters one, and no change parts one from its introduction. No story that has aired is floated.
- A retime gives its story just the lengths that it names, and never only one of two. The story keeps its slug, its optional mark and its place in the order or the floated list, and no other item changes.
- Stories that are floated join the end of the list in running order, and the others there keep their order.
- No change alters what has aired, what's on air, what's next or any break. During standby, none alters the cue that playout will take.

Of the timing, for a given order and time:
- Each break that hasn't started has one block, with just the stories that are still to start between it and the break before.
- Each backtime is exact, and so is how far over or under each block is, counting introductions, the rest of what's on air and a part that's running long. A later block also counts what the one before is still over by after its suggested cuts, and its own cuts and fill go by that figure.
- With all the suggested cuts taken out and all the fills put in, and every part at its length, each break comes just as late as its advice says, or else on time.
- The next take is due when the part on air has had its planned length, but a break is never due before its time. That length counts from when the part's cue was due, or from when it went out if that was over half a second late. So a part loses at most half a second.
- The show's clock rounds to the nearest second.
- A suggested cut is an optional story in its own block, which a producer can still drop.
- The suggested cuts make the block fit, and no others that do would lose less time. If no cuts are enough, all that can still be dropped are suggested. A block that fits gets none.
- A fill is only suggested for a block that's under and that a story can still go into. Its stories are floated and optional, none is suggested twice, and they add up to no more than the block is under by. No other choice that fits, of those that earlier blocks left, fills more.

Of the steps that one process takes:
- A change asks to lock just the items on both sides of its old and new places, and any story that it retimes or takes off the floated list. It never asks for sole use of what's already on air or next.
- A change is only saved once the kernel has granted all of those locks, and they're still the right ones for the order as it's then read.
- A change only exits with 0 once its entry has been renamed into the journal, however many races it loses, and it's never saved twice.
- A journal entry is renamed into place by a rename that can't replace a file, and its name is then synced. A change or a take is only renamed once it and the earlier entries are synced.
- Playout prints a cue's TAKE line at most once, and only after the cue is saved.
- Timed playout never takes a cue before it's due. By playout's own clock, each part gets at least its planned length less half a second, counted both from its TAKE line and from its time in the log. After a restart, the part on air gets its whole length from its time in the log, which includes the time that playout was down.
- Timed playout only takes a break that opens the show once its own clock has run for that break's time.
- Playout asks for a standby's lock, then saves the standby, and only then names the cue that it's standing by with.
- Playout asks changes to give way before it saves anything, and each try at saving a change stops to give way between its syncs and its rename. How long it waits there is only tested.
- A restarted playout's clock begins no earlier than the last take.

## What's only tested
- That a command makes the change that was typed, with the lengths that were typed, and that `--confirm` asks first and only goes ahead on a yes.
- That a change which the rules allow is only refused if another producer holds a lock, or it isn't confirmed.
- That playout prints every cue that it saves, unless it crashes or can't print.
- That each process keeps up with the journal, so that the timing, playout and the log go by every change, even after a restart.
- What producers cost a take on a slow disk, which is simulated with up to twelve of them and syncs of up to 2.5 s.
- That playout remembers when each cue was due, so that small delays don't add up.
- That timed playout stands by just when the show opens with a break, and that later breaks keep their times from that start.
- That playout takes each cue as soon as it's due, that the log never runs backward, and what it does after a stall or a crash.
- Playout's own locks, that a change keeps its locks until it's saved or too late and no longer, and how long it waits for others. A script also asks the real kernel what's locked.
- That the journal holds just what the rules accepted, and that processes agree on one journal despite races, kills, power cuts and a failing disk. These are simulated, and the scripts in test/ also race, suspend and kill real processes.
- That other commands see a standby from when it's saved until its playout ends, so that the first take is the cue that was named, and a playout that took none leaves nothing locked. Playout and a change are each suspended at every file operation while the other runs.
- The group and permissions of what commands create, wherever they're killed. The tests look at modes and groups, and don't use really separate accounts.
- That a command stays with its own show when the folder is renamed or replaced.
- That really making all the cuts and fills that are printed, one after another, is accepted, and that the breaks then come when their lines said.
- Which of two equally good sets of cuts or fills is suggested, the order that a fill is named in, and which reason a refusal gives.
- Reading plans, and all that's printed, including the log and the timing.

Each command checks the whole journal against the rules as it reads it, and stops at an entry that breaks them or at a gap in the numbers. That check leaves out standbys, since no entry says when one ended. Nor can it tell if the last entries have been deleted, and playout would then air their cues again.
