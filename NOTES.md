# Notes

## Open questions about the spec
None.

## Rules that must always hold
1. Stones locked in the same sheet travel together.
2. Every track follows from ice and wind that I could have observed. Nothing is left to luck at
   sunrise, and the ice never changes without my seeing it or hearing where.
3. Everyone dances with exactly one other person, and no two people are kept apart whose stones
   finished closer to each other than to their partners'.
4. Every seed allows a night in which everyone gets the partner they hoped for.
5. People and weather carry on while I'm elsewhere. Apart from Lucian, anyone whom I never post keeps to
   their round, whatever I do.
6. Nobody moves a stone before sunrise.
7. Reading my notes, a typing mistake, a refused action or a time of day typed as four digits never costs
   me time.
8. Asking WHEN takes no time and changes nothing. The rest of the night reads just as if I hadn't asked.
9. No reply gives away ice that I haven't seen, a hope that nobody has let slip, or a mast that I
   haven't read, except by what Lucian chooses to do. A lookout tells me the truth about the seams of
   their post, which counts as seeing them, and nothing about other ice.
10. Work is never done at a place that I didn't give. Punch lands only on the square where I stand, or on
    one that I gave by its direction or its label, and work that says "here" never walks me anywhere.
11. No order walks me for more than two hours.
12. Nobody who thinks that they're alone with their stone calls me "you".
13. Lucian never changes a seam while a lookout is on watch on either side of it.
14. Every "Survey corrected." changes that seam on my map.

## Other rules that a player would notice

### The night
- A night runs from 20:00 to 06:00, in turns of ten minutes. A wait is rounded up to a whole turn.
- A seed is any 64-bit signed integer. There's no saving or undoing. The end of input ends the game
  quietly, with exit code 0.
- No night is dealt in which the ice, with only the weather's changes, would please two couples, or
  could be made to please all four by two pieces of work. Lucian's work isn't counted, and may help me by
  accident.
- A turn goes in this order. Lookouts move and arrive. The weather changes. Lucian is caught if he's at a
  lit seam, or else takes his turn. I look and then catch him if he has just arrived, or in the dark I
  overhear. Each lookout looks and then catches in the same way. Comings and goings are last. Where
  several could report a thing, I come first, and then the roster decides.
- The wind veers clockwise two or three times: once from 21:20 to 23:00, on some nights from 00:00 to
  01:40, and once from 02:40 to 04:20.
- A gust comes with the first veer to open one seam, and a frost comes from 00:00 to 02:00 to close one.
  Either is skipped, and makes no noise, if its seam is that way already.
- Sheets don't collide. Thin ice rides over thin ice, and two stones may finish side by side in one
  square.
- The closest two stones of all pair off first, then the closest two of the rest, and so on. A tie goes
  by the roster.

### Typing
- A line with a word that doesn't fit its order, or that stops at a word such as "a" or "for", is a
  typing mistake. So is any word after WATCH. Commas and hyphens only separate words, but for the minus
  sign of a number, and a comma that ends a pour within SUPPOSE.
- A pour within SUPPOSE ends at the comma or "and" before the next deed, and is read just as on a line
  of its own. So `suppose pour a, cut east` is a typing mistake, and `suppose pour, a cut east` isn't.
- Work that says "here" and points off the grid gets "Pour where?" or "Which seam?", like any other that
  isn't at my square. Within SUPPOSE, a "here" belongs to the verb before it, or else to the first deed.

### Walking and waiting
- An order includes the walk to where it's done. If the ice changes on the way and the work has become
  pointless, the work is dropped, but the walk has still taken its time.
- A chase that's given up has no effect on the person, so a lookout keeps their old post. If sunrise ends
  its last turn, there's no entry for giving up.
- A wait of more than 30 minutes doesn't list who passed by.

### Work and the survey
- Work that couldn't be finished by sunrise is refused. Frozen-together floes need 30 minutes to hold.
- The flask holds three cups, for the ice or for people, and the urn never runs out. A square takes at
  most two cups. Punch shortens the swerve of a whole sheet, never splits it, and can't be undone.
- Work goes by my survey, whatever the real ice is like. The survey decides whether work is pointless, so
  look at a seam that has changed before you undo the change. A cut gets "By my survey the sheet is still
  in one piece" if the survey has its two sides still joined.
- A correction, mine or a lookout's, is made only if the survey had an open seam as closed, or a closed one
  as open. Otherwise there's no entry, whatever happened meanwhile, and the look still settles the doubt.
- With the lantern out I can't work, read the mast or see the seams.

### Hopes
- Every hope is returned. So one person's word settles both halves of a couple in the notes, and the
  forecast infers the last couple.
- People hint at the first talk, and confide at a later one if nobody else is there. Lucian never
  confides by talk. Anyone confides for a cup of punch, or is overheard when alone with their own stone
  if the lantern is out and they don't know that I'm there.
- Someone whom I talk to, give punch or post knows that I'm there, lit or dark, until a turn ends with us
  in different squares. In the dark their line says so, unless they're on watch. Nobody else knows, even
  if I've found them, dismissed them or doused the lantern in front of them.
- Someone who hopes for me calls me "the one with the notebook" when they're overheard, and "you" to my
  face, by talk or for punch.

### Lucian
- Lucian sets out three times, to saw or freeze whichever seam does the most harm, and is done by 04:10.
  He never uses punch. He gives up if he's at his seam while a lit lantern is on either side of it, whether
  mine or that of a lookout on watch. He may act on the true ice, everyone's hopes and the sunrise wind, so
  where he goes can be a clue.

### Lookouts
- POST takes a person and then a square's label, never a direction or a landmark, and works in the dark.
  It's refused, in this order, for myself, for Lucian, for anyone who hasn't confided ("presumably" doesn't
  count), for a square that's anyone's post, and for an empty flask. A post is taken from when it's given,
  even for the lookout who has it.
- A lookout sets out in the turn of the posting, by the route that I'd take, and is on watch from the
  first turn that ends with them at the post. One who is posted again keeps the old post until I reach
  them.
- A lookout on watch looks at their square's seams each turn, and settles that square's doubt alone,
  whether or not my lantern is lit. Their lantern doesn't let me see or work.
- DISMISS frees the post at once. The lookout then steps toward where their round has them, until they
  rejoin it. Without a person's name it gets "Who?".
- PEOPLE ends with the lookouts and their posts, in roster order, if there are any.

### WHEN
- WHEN takes just an order, and touching a stone isn't one. Anything else that I could type gets "When
  what?", and so does WHEN with only commas or hyphens after it. A typing mistake gets its own reply, even
  within SUPPOSE or a second WHEN.
- WHEN gives away only what rule 9 allows. It times work by the notebook, and counts the whole job, even
  if the seam will turn out to have changed. It counts what Lucian will choose to do, in a chase of him or
  in a watch. It says that there's no telling how long a watch would take if a veer that I haven't read of,
  or the frost, could come before the watch's last turn. That goes by the hours above, and each stretch of
  them stops counting once I've noticed its veer or its frost.
- WHEN says "until sunrise" of any order that sunrise ends, even a chase in which I'm still behind.

### Hints
- A hint looks three pieces of work ahead, and suggests only a plan that there's time to finish, counting
  the walks and any trip to the urn. It says WATCH when there's nothing to do. After a delay, and Lucian's
  work, hints may give up with hours left.
