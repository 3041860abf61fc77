# Partners for the Stone Dance

A text adventure about matchmaking on thin ice. It's the last night at a dry lake research camp. At
sunrise the ice will sail everyone's adopted stones across the mud, and those whose stones finish
closest will dance together. You can't touch a stone, but you have a lantern, a saw and a flask of hot
punch, and ten hours in which to learn who hopes for whom. Your rival has the spare saw.

## Playing

    stet build
    tmp/main              # a new night
    tmp/main --seed 5     # night number 5, which is the same every time

Type one command on each line. `help` lists them all, and `rules` explains how stones sail. A night
might begin like this:

    map
    talk to Odile
    offer Lucian punch
    read mast
    forecast
    suppose saw A1-A2, pour C3
    hint

A sheet runs downwind by one square for each square of its ice, up to four, and then swerves two
squares to its right, less one for each cup of punch in it. So sawing and freezing steer one way, and
punch steers the other. `forecast` and `suppose` do the arithmetic from what you've observed, and take
no game time. `hint` suggests the next step, and `sleep` skips to sunrise.

`when`, before any order, says when you'd be done and where, without doing it. So `when talk to Juno` may
get `That would take 50 minutes, and leave me at C2 at 21:20.` That counts the walk, any chase and the job.
It may also say that the order would take no time, or until sunrise. A typing mistake or a refusal gets its
usual reply. Asking is free. Work is timed by your notes, so it ends sooner if you find that its seam has
changed. `when watch` says that there's no telling, if a frost or a veer that you haven't read of could end
the watch first. The time of a watch, or of a chase of Lucian, counts what he's going to do, so it can be a
clue to his plans.

`find`, `talk`, `offer` and `post` follow someone for 120 minutes at most. If you haven't caught up by the
end of that, you give up: the job isn't done, and no cup is spent. `when` warns of it with `still behind`.

A wait is 1 to 999 minutes, in digits alone and with no 0 in front. So a time of day, as in `wait 2300`
or `wait 0300`, is a typing mistake, and costs nothing.

`watch` waits to the end of the first turn that makes an entry in your notebook, or until sunrise.
Passers-by aren't listed, and don't stop it. Begun before 05:00, it stops then at the latest.

`post Mei at B2` makes a lookout of anyone who has confided, except Lucian. It takes a square's label,
includes the walk to her, and costs ten minutes and a cup. She walks to her post, and once she's on watch
she calls any change in that square's seams, and her lantern stops Lucian as yours does, even while yours
is out. She's still company, so she can spoil a private talk or your eavesdropping. She stays until
sunrise, unless you post her elsewhere or `dismiss Mei`, which works from anywhere and takes no time.
`people` lists your lookouts. Hints never suggest them.

`pour` and `weaken` take a direction, a square such as B2, or no place, which means here. Unlike `go`,
they never take a landmark, so `pour punch on the floor` is a typing mistake, and you keep your cup. The
same goes for a pour within `suppose`.

Work that says `here` has to be a pour on your own square, or on a seam that touches it. So `freeze the
ice here to the north` works, and `pour here and at B2` is a typing mistake. The same goes for each deed
of a `suppose`, and after `when`.

## What's proved

These rules are proved of the game's workings. Three things around them are only tested: that a line is
read as you meant it, that entries, maps and answers are worded and printed rightly, and that the game never
crashes.

- **Sheets.** Squares that frozen seams join, by however long a path, are one sheet, and separate floes
  never are. Stones in one sheet finish just as they lay to each other. A sheet's run and swerve follow
  from its size and its punch, as above, and carry its stones just that far, downwind and then to the right.
- **The dance.** Everyone gets exactly one partner, and no two people finish closer to each other than
  both do to their partners.
- **Sunrise.** Its tracks, chart and gaps come from the ice as it is, whatever the notebook says.
- **Hearing where.** Wherever the ice is different after an order, that order has an entry for it. That's
  either your own work, or a noise from a square beside the seam.
- **The notebook.** Its ice is right, except for the seams around squares that it marks as in doubt. Once
  you've read the mast and no doubt is left, the stones finish where it puts them, unless the ice changes
  again. The last veer is by 04:20, and the last gust or frost by 02:00.
- **What gets into your notes.** A seam's opening or closing, a confided hope or the mast's reading gets in
  only with an entry that tells how. A look by lantern, yours or a lookout's, corrects only the seams of its
  own square.
- **Nothing given away.** Looking, reading your notes, a hint, a typing mistake or an order that's refused on
  the spot tells you nothing of unseen ice, unconfided hopes or weather that you haven't read of. An entry's
  words depend on no hope but the speaker's. That an order gives nothing else away is only tested. Lucian is
  the exception to all this: he acts on what you don't know, so where he goes can be a clue.
- **Time.** Only an order that isn't refused on the spot changes the game or takes any time.
- **Walks.** No order but a wait or a watch takes more than two hours plus the time of its job. Those two
  never move you. That a chase lasts the full two hours, and what giving up leaves undone, are only tested.
- **Here.** A line that has the word `here`, and is read as an order to saw, freeze or pour, leaves you on
  your square. Which reply it gets, and `here` within `suppose` or after `when`, are only tested.
- **Asking when.** A line whose first word is `when` changes nothing at all, whatever follows. If the order
  would be refused on the spot, it gets that refusal. That the times are right is only tested.
- **What asking hides.** The time given for sawing, freezing or pouring depends only on what you've observed.
  The answer to `when watch` doesn't depend on a veer that you haven't read of, or on a gust or a frost to
  come. That answers give nothing else away, apart from Lucian's plans, is only tested.
- **Lucian.** Once he has reached his seam, he never keeps at it while your lantern is lit on either side,
  or a lookout is on watch there. He never changes such a seam, even in the turn that the lookout arrives.
- **Lookouts.** At the end of each turn, your notes are right about the seams of every post that has its
  lookout on watch. A call is about a seam of the caller's post, and is right that it's open or closed. The
  walks that decide when a lookout is on watch are only tested.
- **Corrections.** A correction, yours or a lookout's, is of a seam that your notes had as open and now have
  as closed, or the other way about. That a turn never has the same one twice is only tested.
- **The night.** No line moves a stone, or changes the hopes, the rounds or the weather that were settled
  at dusk. The wind depends only on the time. So does where each colleague but Lucian is, until an entry
  says that you've posted them. That only `post` makes such an entry is only tested.

## What's checked each time the game starts

The night can be won. Before you see it, the game plays it through by its own hints, and keeps it only
if that wins. It's proved that this check is enough: for any night that's dealt there are orders, none of
them refused, that lead from dusk to a sunrise at which everyone gets the partner they hoped for, and
they spend at least two hours in waiting or keeping watch. It isn't proved that the dealer always finds a
night. A seed whose 10,000 draws all failed would get the night of seed 0, which is tested. The guarantee
is from dusk: you can still run out of time, or pour punch that you regret. Even a short delay can change
which seams Lucian picks, and then the hints don't always win.

## What's only tested

- That the printed sunrise and forecast agree with a plain model of the rules, which covers how ties are
  broken.
- That a player who reads only the printed entries knows just what the map shows, and of every change.
- That whole games read the same in two nights that differ only in an unseen crack, unconfided hopes or
  the weather to come. Lucian stays on his round in these, since he acts on what you don't know.
- That each veer, gust, frost and sortie comes at its time whatever you do, and that Lucian is done by
  04:10.
- How secrets, the flask and the rival work, which nights count as puzzles, and the rest of parsing and
  printing.
- That lookouts walk, arrive and rejoin their rounds as a plain model does, and that two people never
  report the same thing. Who can be posted, and where.
- That a watch is the same as waiting a turn at a time until there's news, or it's 05:00 or sunrise.
- That no order is carried out with one of its words ignored.
- That a time of day, typed as four digits, never costs any time.
- That punch lands only where you stand, or on a square that you gave by its direction or its label.
- That someone whom you've talked to, given punch or posted knows that you're there until you part, and isn't
  overheard before then.
- That nobody who thinks that they're alone with their stone calls you "you".
- That a hint is never refused, that its words give the order that the dealer rehearsed, and that typing
  the hints into the built program wins, on 203 seeds.
- That hints deliver the happy couples that they promise, however late it is, unless the ice changes
  again.
