# Notes

## Open questions about the spec
None.

## Rules that must always hold
1. Stones locked in the same sheet travel together.
2. Every track follows from ice and wind that I could have observed. Nothing is left to luck at
   sunrise, and the ice never changes without my seeing it or hearing where.
3. Everyone dances with exactly one other person, and no two people are kept apart whose stones
   finished closer to each other than to their partners'.
4. Every seed allows a night in which everyone gets the partner they hoped for.
5. People and weather carry on while I'm elsewhere. Apart from Lucian, anyone whom I never post keeps to
   their round, whatever I do.
6. Nobody moves a stone before sunrise.
7. Reading my notes, a typing mistake, a refused action or a time of day typed as four digits never costs
   me time.
8. Asking WHEN takes no time and changes nothing. The rest of the night reads just as if I hadn't asked.
9. No reply gives away ice that I haven't seen, a hope that nobody has let slip, or a mast that I
   haven't read, except by what Lucian chooses to do. A lookout tells me the truth about the seams of
   their post, which counts as seeing them, and nothing about other ice.
10. Punch lands only on the square where I stand, or on one that I gave by its direction or its label, and
    no work that says "here" walks me anywhere.
11. No order walks me for more than two hours.
12. Nobody who thinks that they're alone with their stone calls me "you".
13. Lucian never changes a seam while a lookout is on watch on either side of it.
14. Every "Survey corrected." changes that seam on my map.

## Other rules that a player would notice

### The night
- A seed is any 64-bit signed integer. There's no saving or undoing. The end of input ends the game
  quietly, with exit code 0.
- No night is dealt in which the ice, with only the weather's changes, would please two couples, or
  could be made to please all four by two pieces of work. Lucian's work isn't counted, and may help me by
  accident.
- A turn goes in this order. Lookouts move and arrive. The weather changes. Lucian is caught if he's at a
  lit seam, or else takes his turn. I look and then catch him if he has just arrived, or in the dark I
  overhear. Each lookout looks and then catches in the same way. Comings and goings are last. Where
  several could report a thing, I come first, and then the roster decides.
- The wind veers clockwise two or three times: once from 21:20 to 23:00, on some nights from 00:00 to
  01:40, and once from 02:40 to 04:20.
- A gust comes with the first veer to open one seam, and a frost comes from 00:00 to 02:00 to close one.
  Either is skipped, and makes no noise, if its seam is that way already.
- Sheets don't collide. Thin ice rides over thin ice, and two stones may finish side by side in one
  square.
- A tie between two couples at the dance goes by the roster.

### Typing
- A line with a word that doesn't fit its order, or that stops at a word such as "a" or "for", is a
  typing mistake. So is any word after WATCH. Commas and hyphens only separate words, but for the minus
  sign of a number, and a comma that ends a pour within SUPPOSE.
- POUR and WEAKEN take a direction, a square's label or no place, which means where I stand. Unlike GO,
  they never take a landmark, so `pour punch on the floor` is a typing mistake.
- A pour within SUPPOSE ends at the comma or "and" before the next deed, and is read just as on a line
  of its own. So `suppose pour a, cut east` is a typing mistake, and `suppose pour, a cut east` isn't.
- Work that says "here" has to be a pour on my square, or be on a seam that touches it. Any other gets "Pour
  where?" or "Which seam?", even if it points off the grid. The same goes after WHEN, and within SUPPOSE,
  where a "here" belongs to the verb before it, or else to the first deed.

### Walking and waiting
- If the ice changes on the way to some work and makes it pointless, the work is dropped, but the walk has
  still taken its time.
- A chase that's given up has no effect on the person, so a lookout keeps their old post. If sunrise ends
  its last turn, there's no entry for giving up.
- A wait is rounded up to a whole turn. One of more than 30 minutes doesn't list who passed by.
- A watch lasts to the end of the first turn that makes an entry, or until sunrise. Passers-by aren't listed,
  and don't stop it.

### Work and the survey
- Work that couldn't be finished by sunrise is refused. So is a freeze that wouldn't hold by then.
- A square takes at most two cups. Punch never splits a sheet.
- Work goes by my survey, whatever the real ice is like. The survey decides whether work is pointless, so
  look at a seam that has changed before you undo the change. A cut gets "By my survey the sheet is still
  in one piece" if the survey has its two sides still joined.
- A correction, mine or a lookout's, is made only if the survey had an open seam as closed, or a closed one
  as open. Otherwise there's no entry, whatever happened meanwhile, and the look still settles the doubt.
- With the lantern out I can't work, read the mast or see the seams.

### Hopes
- One person's word settles both halves of a couple in the notes, and the forecast infers the last couple.
- Someone whom I talk to, give punch or post knows that I'm there, lit or dark, until a turn ends with us
  in different squares. In the dark their line says so, unless they're on watch. Nobody else knows, even
  if I've found them, dismissed them or doused the lantern in front of them.
- Someone who hopes for me calls me "the one with the notebook" when they're overheard, and "you" to my
  face, by talk or for punch.

### Lucian
- Lucian sets out three times, to saw or freeze, and never uses punch. He may choose his seam by the true
  ice, everyone's hopes and the sunrise wind.

### Lookouts
- POST takes a person and then a square's label, never a direction or a landmark, and works in the dark.
  It's refused, in this order, for myself, for Lucian, for anyone who hasn't confided ("presumably" doesn't
  count), for a square that's anyone's post, and for an empty flask. A post is taken from when it's given,
  even for the lookout who has it.
- A lookout sets out in the turn of the posting, by the route that I'd take, and is on watch from the
  first turn that ends with them at the post. One who is posted again keeps the old post until I reach
  them.
- A lookout on watch looks at their square's seams each turn, and settles that square's doubt alone,
  whether or not my lantern is lit. Their lantern doesn't let me see or work.
- DISMISS frees the post at once. The lookout then steps toward where their round has them, until they
  rejoin it. Without a person's name it gets "Who?".
- PEOPLE ends with the lookouts and their posts, in roster order, if there are any.

### WHEN
- WHEN takes just an order, and touching a stone isn't one. Any other command gets "When what?", and so does
  WHEN with only commas or hyphens after it. A typing mistake gets its own reply, even within SUPPOSE or a
  second WHEN.
- WHEN gives away only what rule 9 allows. It times work by the notebook, and counts the whole job, even
  if the seam will turn out to have changed. It counts what Lucian will choose to do, in a chase of him or
  in a watch. It says that there's no telling how long a watch would take if a veer that I haven't read of,
  or the frost, could come before the watch's last turn. That goes by the hours above, and each stretch of
  them stops counting once I've noticed its veer or its frost.
- WHEN says "no time" of an order that takes none, and "until sunrise" of any that sunrise ends, even a
  chase in which I'm still behind.

### Hints
- A hint looks three pieces of work ahead, and suggests only a plan that there's time to finish, counting
  the walks and any trip to the urn. It says WATCH when there's nothing to do. After a delay it may give
  up with hours left.
