# Notes

## Open questions
SPEC.md leaves these open. Each has the answer that the program gives today.
- **What happens when a block is still over at its break?** The break starts late, and the next block has that much less time. Playout never cuts a story by itself, since the spec only proposes cuts. A station whose breaks interrupt whatever is on air needs another rule.
- **Is a break fixed to the time of day?** No, to the show's clock, which reads 0:00 when the first item airs.
- **Does a break count as "the next" story?** Yes. The story after a break can be changed until that break starts.
- **Is an introduction a story of its own?** No. It's the first part of its report's story, so the two have one name and one lock, and are required or optional together.

## Rules that must always hold
1. No story airs twice.
2. No story is skipped, or lost because it was being moved. Only a drop takes one out.
3. An introduction and its report move together, and nothing airs between them.
4. Nobody can change what has aired, what's on air or what's next.
5. A change happens whole or not at all. One that loses the race to air is refused.
6. A suggested cut is never a required story, or one that it's too late to drop.
7. A producer holds up only those who are changing the same neighbors, and never playout.
