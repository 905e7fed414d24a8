#!/bin/sh
# Tests the kernel's real locks and inotify, with a producer who is suspended just ahead of air.
set -eu

# Waits for a condition, so that nothing here depends on the machine's speed.
eventually() {
  for _ in $(seq 400); do
    if "$@"; then return; fi
    sleep 0.05
  done
  echo "never happened: $*"
  exit 1
}

# Asks the kernel which items are locked. The shared ones are in parentheses.
is_held() {
  python3 - "$1" <<'END'
import fcntl, hashlib, struct, sys

held = []
with open("six/locks") as locks:
    for slug in "abcdefgh":
        byte = int.from_bytes(hashlib.sha256(slug.encode()).digest()[:8], "big") >> 3
        question = struct.pack("hhqqi4x", fcntl.F_WRLCK, 0, byte, 1, 0)
        kind = struct.unpack("hhqqi4x", fcntl.fcntl(locks, fcntl.F_GETLK, question))[0]
        if kind != fcntl.F_UNLCK:
            held.append(slug if kind == fcntl.F_WRLCK else f"({slug})")
sys.exit(" ".join(held) != sys.argv[1])
END
}

printf 'story %s 0:10\n' a b c d e f g > plan
echo 'end at 1:10' >> plan
"$PROGRAM" six new plan > /dev/null

mkfifo keys answer

# A standby locks the lead, until its playout is killed.
"$PROGRAM" six play --manual < keys > cues &
playout=$!
exec 3> keys
eventually grep -qs 'standing by with a next' cues
eventually is_held '(a)'
"$PROGRAM" six drop a 2>&1 | grep -q 'too late'
kill -KILL $playout
wait $playout || true
exec 3>&-
"$PROGRAM" six move a --before b > /dev/null

"$PROGRAM" six play --manual < keys > cues &
playout=$!
exec 3> keys
"$PROGRAM" six drop c --confirm < answer > question 2> refusal 3>&- &
producer=$!
exec 4> answer
trap 'kill -KILL $playout $producer 2> /dev/null || true' EXIT

echo >&3
eventually grep -qs 'TAKE a' cues
eventually grep -qs 'Make this change' question
kill -STOP $producer
eventually is_held '(a) (b) c d'

"$PROGRAM" six play 2>&1 | grep -q 'already playing'
"$PROGRAM" six drop d 2>&1 | grep -q 'another producer has locked'
"$PROGRAM" six insert h 10:00 --optional --after f > /dev/null
eventually grep -q 'cut h' cues

echo >&3
eventually grep -q 'TAKE b' cues
echo y >&4
kill -CONT $producer
if wait $producer; then echo 'a story was dropped while it was next'; exit 1; fi
grep -q 'too late' refusal
eventually is_held '(b) (c)'

# A change that can't print its result, because the pipe is full, has already let go of its locks.
mkfifo result
exec 5<> result
dd if=/dev/zero of=result bs=4096 oflag=nonblock 2> /dev/null || true
"$PROGRAM" six drop d > result 3>&- &
producer=$!
eventually sh -c '! "$PROGRAM" six show | grep -q "^open  *d "'
eventually is_held '(b) (c)'
kill -0 $producer
dd bs=4096 count=1 <&5 > /dev/null 2>&1
wait $producer

# A change that's left at its prompt lets go by itself once it's too late.
"$PROGRAM" six retime e 0:05 --confirm < answer > question 2> refusal 3>&- &
producer=$!
eventually is_held '(b) (c) e'
echo >&3
eventually is_held '(c) (e)'
if wait $producer; then echo 'a story was retimed without an answer'; exit 1; fi
grep -q 'too late' refusal

printf '\n\n\n\n\n' >&3
wait $playout
trap - EXIT
[ "$(awk '$2 == "TAKE" { printf "%s ", $3 }' cues)" = 'a b c e f h g end ' ]
