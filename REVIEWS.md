# Reviews

## 2027-01-06, at c416a30

### What I tried
All of it was through the built program.
- 4,000 nights of random play, with lookouts, asking WHEN before each of 84,190 orders. Its answer was exact
  but for questions 1 and 2 below, and every night read the same when played again without the asking.
- In those nights, the map against the printed entries, and 2,880 dances against a model of my own. They
  agreed, but for the bug below.
- Following the hints from dusk on 3,000 seeds, all of which were won, and after four delays on 600.
  `when find` for every colleague, at each turn until 05:40, on those 3,000 nights.
- 60,000 jumbled lines, with and without WHEN. Odd spaces and punctuation, lines of up to 100 MB (0.5 s at
  most), the largest and smallest seeds, the game piped into itself, and the 23 given cases.

### Bugs
I found one, which is small. It spoils no map, forecast or dance.

**A correction is announced for a seam that the survey had right.**
- Input: on night 3, `go C2`, `wait 90`, `freeze C2-C3`, `go C4`, `wait 60`, `map`, `north`, `map`.
- The right answer: no correction. I closed C2-C3 myself at 21:50, it has been closed ever since, and both
  maps show it frozen.
- What the program did: `23:30  C2-C3 has closed. Survey corrected.`
- A lookout does it too, though README.md says that she calls changes, and that nothing is reported twice.
  On night 3, `offer Tully punch`, `go C2`, `wait 80`, `freeze C2-C3`, `go C4`, `wait 60`, `post Tully at C3`
  gets `23:30  Tully calls: C2-C3 has closed. Survey corrected.`
- It needs no work of mine. On night 1700, `wait 200`, `go E3` "corrects" E3-E4, which the map has shown
  frozen since dusk. The 4,000 nights had 90 such entries.

### For the owner to decide
1. **Should `when watch` always give a time?** On night 5, as the first line, it gets "There's no telling",
   and the watch takes 110 minutes. The ticket has no such reply, and 38% of my 12,318 watches got it.
   Reading the mast doesn't end it, since the frost's hour is kept secret too: `read mast`, `wait 290`,
   `when watch`. NOTES.md has this as an open question.
2. **May WHEN be wrong about work, with no warning?** On night 5, after `wait 110`, `when saw D2-E2` says
   22:40. The order ends at 22:20, as the seam has cracked already. The ticket asks for the status line's
   time, which would show unseen ice. This is open in NOTES.md too.
3. **Should a chase be able to take four hours?** On night 214, after `wait 290`, Lucian is three squares
   away. `offer Lucian punch` then runs from 00:50 to 05:10, and can't be stopped or undone. It goes on even
   after I've raised the lantern on him at 02:40, and he has spoken to me. WHEN does tell the true cost. That
   was the longest that I found, and only chases of Lucian reached 150 minutes.
4. **May WHEN show Lucian's plans for free?** On night 14, after `watch`, he has just set out from D4.
   `when find Lucian` says C1 at 22:30, which is where and when he'll start to saw. Rule 8 allows it.
   README.md said that asking "is no way to peek", which I'm correcting.
5. **Is it still all right that one idle turn can defeat the hints?** On night 32, `wait 10` and then the
   hints: they give up at 23:10, and sleeping from there pleases nobody. That's 2 of 600 seeds. You've
   already accepted that hints are only guaranteed from dusk.

## 2027-01-06, at 8e95396

### What I tried
I looked where the review above didn't, all through the built program. Its bug and questions still stand.
- 1,500 nights of random play that then went over to the hints, 43,443 orders in all. Before each, I checked
  NOTES, the flask, and the couples, gaps and verdicts of a FORECAST or of a SUPPOSE of up to seven deeds,
  against a model of my own. They all agreed.
- 163 hints that gave up or promised fewer than four couples, against every plan of up to three deeds that
  there was time for. None had missed a better plan.
- Dealing and sleeping through 3,998 seeds, small, negative and 64-bit. No two nights were alike, and the
  slowest took 0.2 s. Sleeping from dusk won none of 4,500 nights.
- Talking in the dark, and sawing after an unseen crack, on 1,000 nights. Everyday wordings, by hand.
- A SUPPOSE of 200,000 deeds (0.2 s), and dousing and lighting 10,000 times (0.5 s).
- A real terminal, with a suspend and Ctrl-D, and an unseeded night dealt again from its number. Odd flags,
  CRLF, a byte order mark, bytes that aren't UTF-8, no last newline, unreadable input and unwritable output.

### Bugs
I found one, which is small.

**A pour that names "here" and a second place is carried out, with "here" ignored.**
- Input: on night 5, as the first line, at C4: `pour here and at B2`.
- The right answer: "Pour where? …", at no cost, which is what `pour C4 and at B2` gets. README.md says that
  POUR takes a direction, a square or no place, and that no order is carried out with one of its words
  ignored.
- What the program did: it walked to B2 and poured there alone, which took 40 minutes and a cup, and can't be
  undone. C4 got no punch.
- `pour here and east` does the like, and `suppose pour here and at B2` forecasts one cup, not two. The tests
  count "here" as going without saying in any pour, so they accept this.

### For the owner to decide
1. **Should someone whom I've just talked to think that they're alone?** On night 13, `douse`,
   `talk to Tully` gets `20:30  Interviewed Tully, …`, and then `20:40  Tully has not seen me, and is confiding
   in Exhibit A.` and "Tully is here, and has not noticed me." So one talk gets the secret, even Lucian's on
   night 5. It follows the rule for overhearing in NOTES.md, but reads as a contradiction. It works as a first
   move on 78 of 1,000 nights.
2. **Should "The sheet is still in one piece" say that it goes by my survey?** On night 35, `wait 130`,
   `saw C2-C3` gets that entry, with "It's joined by another way around." But the gust at 22:10 had opened
   D3-E3, as `go D3` shows, so the cut did split the sheet. Rule 8 forbids telling me that. Refusals that go by
   the notebook begin "By my survey", while this is stated as a fact.
3. **May Lucian do half of my work?** On night 399, `sleep` as the only line makes two happy couples. That's 7
   of the first 3,000 seeds. NOTES.md rules out such a night only when the weather alone would bring it about.
