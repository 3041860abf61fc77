# Reviews

## 2027-01-06, at c416a30

### What I tried
All of it was through the built program.
- 4,000 nights of random play, with lookouts, asking WHEN before each of 84,190 orders. Its answer was exact
  but for questions 1 and 2 below, and every night read the same when played again without the asking.
- In those nights, the map against the printed entries, and 2,880 dances against a model of my own. They
  agreed, but for the bug below.
- Following the hints from dusk on 3,000 seeds, all of which were won, and after four delays on 600.
  `when find` for every colleague, at each turn until 05:40, on those 3,000 nights.
- 60,000 jumbled lines, with and without WHEN. Odd spaces and punctuation, lines of up to 100 MB (0.5 s at
  most), the largest and smallest seeds, the game piped into itself, and the 23 given cases.

### Bugs
I found one, which is small. It spoils no map, forecast or dance.

**A correction is announced for a seam that the survey had right.**
- Input: on night 3, `go C2`, `wait 90`, `freeze C2-C3`, `go C4`, `wait 60`, `map`, `north`, `map`.
- The right answer: no correction. I closed C2-C3 myself at 21:50, it has been closed ever since, and both
  maps show it frozen.
- What the program did: `23:30  C2-C3 has closed. Survey corrected.`
- A lookout does it too, though README.md says that she calls changes, and that nothing is reported twice.
  On night 3, `offer Tully punch`, `go C2`, `wait 80`, `freeze C2-C3`, `go C4`, `wait 60`, `post Tully at C3`
  gets `23:30  Tully calls: C2-C3 has closed. Survey corrected.`
- It needs no work of mine. On night 1700, `wait 200`, `go E3` "corrects" E3-E4, which the map has shown
  frozen since dusk. The 4,000 nights had 90 such entries.

### For the owner to decide
1. **Should `when watch` always give a time?** On night 5, as the first line, it gets "There's no telling",
   and the watch takes 110 minutes. The ticket has no such reply, and 38% of my 12,318 watches got it.
   Reading the mast doesn't end it, since the frost's hour is kept secret too: `read mast`, `wait 290`,
   `when watch`. NOTES.md has this as an open question.
2. **May WHEN be wrong about work, with no warning?** On night 5, after `wait 110`, `when saw D2-E2` says
   22:40. The order ends at 22:20, as the seam has cracked already. The ticket asks for the status line's
   time, which would show unseen ice. This is open in NOTES.md too.
3. **Should a chase be able to take four hours?** On night 214, after `wait 290`, Lucian is three squares
   away. `offer Lucian punch` then runs from 00:50 to 05:10, and can't be stopped or undone. It goes on even
   after I've raised the lantern on him at 02:40, and he has spoken to me. WHEN does tell the true cost. That
   was the longest that I found, and only chases of Lucian reached 150 minutes.
4. **May WHEN show Lucian's plans for free?** On night 14, after `watch`, he has just set out from D4.
   `when find Lucian` says C1 at 22:30, which is where and when he'll start to saw. Rule 8 allows it.
   README.md said that asking "is no way to peek", which I'm correcting.
5. **Is it still all right that one idle turn can defeat the hints?** On night 32, `wait 10` and then the
   hints: they give up at 23:10, and sleeping from there pleases nobody. That's 2 of 600 seeds. You've
   already accepted that hints are only guaranteed from dusk.
