# Notes

## Open questions about the spec
- **What does "finish closest" mean when one stone is nearest to two others?** Here the closest two
  stones of all pair off first, then the closest two of the rest, and so on. A tie goes by the roster.
- **What does punch do, if stones in one sheet must travel together?** Here it shortens the run of the
  whole sheet, and never splits one.
- **Are hopes always returned?** They have to be, or no night could please everyone.
- **Do sheets collide?** Here they don't. Thin ice rides over thin ice, and two stones may finish
  side by side in one square.

## Rules that must always hold
1. Stones locked in the same sheet travel together.
2. Every track follows from ice and wind that I could have observed. Nothing is left to luck at
   sunrise, and the ice never changes without my seeing it or hearing where.
3. Everyone dances with exactly one other person, and no two people are kept apart whose stones
   finished closer to each other than to their partners'.
4. Every seed allows a night in which everyone gets the partner they hoped for.
5. People and weather carry on while I'm elsewhere.
6. Nobody moves a stone before sunrise.
7. Reading my notes, a typing mistake or a refused action never costs me time.
