# rundown
rundown lets producers rearrange a news show while it's on air. One process, called playout, steps through the show and says what to put on air. Meanwhile any number of producers insert, move and drop stories from their own terminals. After each change, rundown tells them whether the show still fits its time, and what to cut or add if it doesn't. It runs on Linux, and needs no server.

## The words it uses
The **running order** is the list of a show's stories and breaks. A **story** is a report, which may have an introduction that always airs just before it. A story is required unless it's marked **optional**. A **floated** story has been set aside: it has no place in the order, but can be brought back.

A **break** is fixed to a time, counted from the start of the show, and so is the show's end. The stories that lead up to a break are its **block**. A block is **over** if they would make the break late, and **under** if they leave time to spare. A story's **backtime** is when it has to start for its break to be on time.

A **cue** is one thing to put on air: an introduction, a report or a break. Putting it on air is a **take**. While playout waits to make its first take, it's on **standby**. Playout locks the item that's on air and the one that's next, and during standby the first item is next. A change to those, or to what has aired, is refused as too late. All that comes after them is still **open**.

## Try it
Build the program in the project's folder, and put it on your PATH:
```sh
stet build && cp tmp/main tmp/rundown && PATH="$PWD/tmp:$PATH"
```
Then write a plan, and create a show from it. The show lives in a folder, here called `six`.
```sh
cd "$(mktemp -d)"
cat > plan <<END
story headlines 0:03
story fire      0:06 intro 0:02
story council   0:05
story panda     0:04 optional
break ads       0:03 at 0:17
story weather   0:06
story chess     0:01 optional floated
end at 0:26
END
rundown six new plan
```
```text
STATE    SLUG       LENGTH  BACKTIME  NOTES
open     headlines    0:03     -0:03
open     fire         0:08      0:00  with 0:02 intro
open     council      0:05      0:08
open     panda        0:04      0:13  optional
open     ads          0:03      0:17  == fixed ==
open     weather      0:06      0:20
open     end          0:00      0:26  == fixed ==
floated  chess        0:01            optional

to ads: 0:03 over; cut panda to be 0:01 under
to end: on time
```
The first block is three seconds too long. Put the show on air anyway, and mend it there. Paste these lines together, since the whole show lasts only 26 seconds.
```sh
rundown six play > cues &
sleep 1
rundown six move fire --after council
rundown six drop panda
rundown six unfloat chess --before ads
wait
grep TAKE cues
```
```text
rundown: refused: too late: fire is next, on air or aired
to ads: 0:01 under; unfloat chess to be on time
to end: on time
to ads: on time
to end: on time
0:00 TAKE headlines
0:03 TAKE fire/intro
0:05 TAKE fire
0:11 TAKE council
0:16 TAKE chess
0:17 TAKE ads
0:20 TAKE weather
0:26 TAKE end
```
The move came too late, but the other two changes brought the break in on time.

## Running a show
A plan is a UTF-8 file with the three kinds of line shown above, and `#` begins a comment. Times are M:SS or H:MM:SS, from 0:01 to 24:00:00. Each item's name, or slug, is made of ASCII letters, digits, `-` and `_`.

| `rundown SHOW …` | What it does |
|-|-|
| `new PLAN` | Creates a show in the folder SHOW, unless there's one there already. |
| `show` | Prints the running order, the floated stories and the timing. |
| `insert SLUG LENGTH PLACE` | Adds a story. PLACE is `--before SLUG` or `--after SLUG`. It also takes `--intro LENGTH` and `--optional`. |
| `move SLUG PLACE` | Moves a story, with its introduction. |
| `drop SLUG…` | Deletes all of these stories, or none. They may be floated ones. |
| `float SLUG…` | Sets all of these stories aside, or none. |
| `unfloat SLUG PLACE` | Brings a floated story back. With `--for OTHER` instead of a PLACE, it takes OTHER's place, and OTHER is floated. |
| `retime SLUG LENGTH` | Gives a story's report a new length, even if it's floated. `--intro LENGTH` also sets its introduction's, or gives it one. |
| `play` | Runs playout, which prints a TAKE line for each cue. It takes them by the clock, or with `--manual` at each Enter. |
| `log` | Prints what really aired, how long it ran, and how late each break was. |

**Following the advice.** For a block that's over, rundown suggests the optional stories to cut that make it fit with the least time lost. Whatever it would still be over by counts against the next block. For a block that's under, it suggests a fill: the optional floated stories that use the most of the spare time. Nothing changes until a producer drops or unfloats a story.

**Working with other producers.** A change locks its story and the neighbors of its old and new places, though a retime locks just its story. It waits up to 2 s for another producer's locks, and is then refused. With `--confirm`, a change holds its locks, shows its effect and asks first. If it becomes too late while it's asking, it's refused within a second. Playout never waits for a producer.

**Starting and restarting.** With `--manual`, playout stands by until the first Enter, and names the cue that it will take. By the clock, it only stands by if the show opens with a break or is empty, and waits for that break's time or the end's. If playout stops, run `play` again and it carries on. A cue is saved before it's printed, so no crash repeats one, but a crash between the two loses its TAKE line.

**Exit codes.** A command exits with 1 if it was refused and changed nothing, 2 for a mistake in the command line or the plan, and 3 for trouble with files, input or output. After a 3, use `show` to see whether the change was made.

## Sharing a show between accounts
Put the accounts in one group, and give that group the show's folder before you create the show:
```sh
mkdir six && chgrp news six && chmod 2770 six
rundown six new plan
```
Whatever the umask, all that a command creates inside SHOW gets SHOW's group and its read and write permissions, and folders get its search permissions too. An account that can't give that group goes ahead without it. The setgid bit, which is the 2 above, is optional. With it, even that account's files get the group, and so does any empty file or folder that a killed command leaves.

Commands never change SHOW itself or the files that are already there. So to share a show that exists, run `chgrp -R news six && chmod -R g+rwX six`.

## Limits
Keep SHOW on a local disk. It holds the locks and the **journal**, which has a numbered file for each change and each take. Saving one takes three **syncs**, which are waits for the disk to really store something.
- **A slow disk delays each cue by those three syncs, and producers can add two more,** however many they are. Playout makes up as much as half a second, so with syncs of up to 90 ms, every TAKE line reads as it would without producers. A cue that's over half a second late keeps its whole length, and makes the rest of its block late too. Changes let playout save first, unless it alone stalls for over 2 s.
- **Setting the machine's clock during a show misleads the producers' timing,** though a playout that's running ignores it. Set forward, the other commands think that the cue on air is running long, and may suggest needless cuts. Set back, they miss one that is.
- **A stalled cue is logged from when its save began,** and not from when it went out. If the disk or the output stalls, the timing also leaves that out until the next take.
- **Nothing notices if the journal's last entries are deleted,** and playout would then air their cues again. A command does stop at a gap in the numbers, or at an entry that breaks the rules, though it can't tell whether an entry ignored a standby.
- **Builds from before `retime` or `float` can't share a show with this one,** so upgrade playout and all the producers together. They take a change that they don't know for damage to the journal, and those from before `float` overlook a plan's floated stories.

## What's proved
Stet's compiler proves the following for every input. The proofs cover one process at a time, and the running order as that process has read it. "Aired" means recorded as aired, even if a crash lost the TAKE line. It isn't proved that the program never panics or hangs.

**The running order.** Nothing airs twice or is skipped, nothing airs between an introduction and its report, and the record of what aired is only added to. No change alters a break, or what has aired, is on air or is next. The rules allow a change exactly when its stories and its place are still open and any new slug is free. It then does just what it says, and otherwise it alters nothing. Until it's dropped, each story is either in the order or floated, once, and with its introduction.

**The timing.** Each backtime is exact, and so is how far over or under each block is. Suggested cuts are optional stories that can still be dropped. They make the block fit with the least time lost, or if no cuts are enough, they're all that there are. A fill is the fullest that fits, of the optional floated stories that earlier blocks left. If all the advice is followed and every cue runs to its length, each break comes just as late as its advice says, or else on time.

**Saving.** A change is only saved once the kernel has granted its locks. It's never saved twice, and only exits with 0 once it has been synced and put in the journal, in a way that can't replace another entry. Playout prints a cue's TAKE line at most once, and only after saving it.

**Playout's pace.** When it goes by the clock, playout never takes a cue before it's due, and a break is never due before its time. By playout's own clock, each cue gets at least its planned length less half a second.

## What's only tested
**How processes work together** is tested on a simulated machine, with races, kills, power cuts and a slow or failing disk. The tests check that they all agree on one journal and keep up with it, and that they see a standby for just as long as it lasts. They also cover playout's own locks, how long a change waits for locks and keeps them, what producers cost a take, and what playout does after a stall or a crash. Scripts race, suspend and kill real processes too.

**What goes in and comes out** is only tested as well. That covers reading plans, turning what was typed into a change, needing a yes for `--confirm`, and all that's printed, including the timing and the log. Nor is it proved that playout prints every cue that it saves, that it takes each as soon as it's due, or which of two equally good suggestions is made.

**Sharing** is tested by looking at files' groups and permissions, and not with really separate accounts.

## Working on it
`stet prove` checks the proofs, and `stet test --scripts` runs the tests. [NOTES.md](NOTES.md) has the rules that must always hold, and the finer points of the program's behavior.

The commands start in src/main.stet. A change goes through src/editor.stet and a take through src/playout.stet, and both are judged by src/shows.stet and saved by src/journal.stet. The tests of the whole program are in src/scenes, with a file for each subject.
