# Partners for the Stone Dance

This is a text adventure about matchmaking on thin ice. It's the last night at a research camp on a dry
lake, where rain has left a skin of freezing water. You and your seven colleagues have each adopted a stone.
At sunrise the ice will sail the stones across the mud, and those whose stones finish closest will dance
together at breakfast.

Everyone secretly hopes for someone, and every hope is returned. You win by getting all four couples
right. You can't touch a stone, but you have a lantern, a saw, a flask of hot punch and ten hours. Your
rival, Lucian, has the spare saw.

## Building and starting

You need Stet's toolchain. Run these in the project's folder:

    stet build
    tmp/main              # a new night
    tmp/main --seed 5     # night number 5, which is the same every time

## Playing a night

Type one command on each line. `help` lists them all, and `rules` explains how stones sail. The night runs
from 20:00 to 06:00, in turns of ten minutes. Walking one square takes a turn, as in `north` or `go B2`, and
an order that has to be done somewhere else includes the walk. Looking and thinking take no time.
Whatever happens becomes an *entry* in your notebook, with its time. Meanwhile your colleagues walk their
own rounds, and `people` says where they are.

**Learn who hopes for whom.** There are three ways, and `notes` lists what you've learned.
- `talk to Mei` gets a clue the first time. A later talk gets her secret, if nobody else is there. Lucian
  is too proud to confide in this way.
- `offer Mei punch` gets the secret at once, for a cup. The flask holds three cups, and `fill` refills it
  at the urn, which is at C4 and never runs out.
- `douse` puts out your lantern, and `light` lights it again. In the dark you overhear anyone who is alone
  with their own stone, and doesn't know that you're there.

**Learn the wind.** It veers clockwise during the night. `read mast` tells you where it will blow from at
sunrise.

**Work on the ice.** The lake is a grid of squares, from A1 to E4, which `map` draws. A *seam* is the
border between two neighboring squares, and is either frozen or open water. Squares that are joined by
frozen seams make one *sheet*, and all the stones in a sheet travel together.

At sunrise a sheet runs downwind by one square for each square of its ice, up to four. Then it swerves two
squares to its right, less one for each cup of punch in it. The closest two stones pair off first, then the
closest two of the rest, and so on. So you have three ways to steer:
- `saw B2-C2` or `saw east` opens a seam, which can make a sheet smaller. It takes 20 minutes.
- `freeze B2-C2` or `freeze east` closes a seam, which can make a sheet bigger. It takes 10 minutes, and
  holds after 30.
- `pour B2`, or just `pour`, shortens the swerve of that square's whole sheet. It can't be undone.

`forecast` shows the couples that your notes predict, and `suppose saw A1-A2, pour C3` shows what some work
would change. `when`, before any order, says when you'd be done and where, without doing it. `hint`
suggests the next step.

**Guard your work.** A gust, a frost or Lucian may change a seam while you're away. You always hear where,
and that square is then *in doubt*, which the map marks with `?`. Take your lantern there to correct your
notes. Lucian gives up if a lit lantern reaches his seam before he has finished.

`post Mei at B2` makes a *lookout* of anyone who has confided, except Lucian, and costs ten minutes and a
cup. Once she has walked to her post, she calls any change in its seams, and her lantern stops Lucian as
yours does. She's still company, so she can spoil a private talk or your eavesdropping. She stays until you
post her elsewhere or type `dismiss Mei`, which works from anywhere and takes no time.

**Wait for sunrise.** `wait 30` lets half an hour pass, `watch` waits for the next news, and `sleep` skips
to the dance.

### An example

This is how `tmp/main --seed 5` goes on after its opening page, which says that you hope for Gus. Type the
lines that are marked with `>`, without the mark.

```text
> map
      A         B         C         D         E
1   [ O   ]===[     ]   [     ]   [     ]===[ M   ]
      ||        ||
2   [ J   ]   [     ]   [     ]   [     ]===[ Y   ]
      ||        ||                  ||
3   [ K   ]   [     ]   [ G   ]   [     ]===[ L   ]
      ||
4   [     ]===[     ]   [@    ]   [     ]===[ T   ]

North is up.  === and || frozen seam   ~~~ and :: slush
A letter is a stone, by its owner's initial.  @ me   * a cup of punch

> talk to Mei
20:00  Interviewed Mei, who has no views on the dance, and only wonders
       whether forty-one seasons out here would leave a person any time for,
       well, hobbies. There may be more.

[20:10 | C4 | wind from the north | 3 cups of punch | lantern lit]

> offer Mei punch
20:10  Administered one cup of punch to Mei. Onset was rapid. "The eggs wait
       nine years for one wet night, and then they just go for it. I wish I
       could, with Odile." Noted.

[20:20 | C4 | wind from the north | 2 cups of punch | lantern lit]

> offer Juno punch
20:20  Administered one cup of punch to Juno. Onset was rapid. "Outlook for
       the morning: Kwame, with any luck. Otherwise dull, and a little rain
       inside the tent." Noted.

[20:30 | C4 | wind from the north | 1 cup of punch | lantern lit]

> read mast
20:50  Proceeded to C2.
20:50  Read the barograph. The wind will veer at 21:50, 01:40 and 03:00, and
       at sunrise will be from the west. So the stones will run east, and then
       swerve south.
21:00  Juno came by.

C2, the Weather Mast. Ten meters of guy wire and spinning cups. A barograph
ticks in a box at its foot.
Seams: north open, east open, south open, west open.
Juno is here, frowning at a cloud that she didn't authorize.

[21:00 | C2 | wind from the north | 1 cup of punch | lantern lit]

> hint
I make it 2 happy couples, if I freeze C2-C3, pour C2 and freeze D3-D4.
Try: freeze C2-C3

> freeze C2-C3
21:00  Coaxed the floes at C2-C3 together, and packed the gap with slush. They
       need half an hour alone.

[21:10 | C2 | wind from the north | 1 cup of punch | lantern lit]
```

### Limits

- **Chases.** `find`, `talk`, `offer` and `post` follow someone for 120 minutes at most. If you haven't
  caught up by the end of that, you give up: the job isn't done, and no cup is spent. `when` warns of it with
  `still behind`.
- **Waits.** A wait is 1 to 999 minutes, in digits alone and with no 0 in front. So a time of day, as in
  `wait 2300` or `wait 0300`, is a typing mistake, and costs nothing. A watch that's begun before 05:00 stops
  then at the latest.
- **Hints.** They're only guaranteed to win if you follow them from dusk. You can still run out of time, or
  pour punch that you regret. Even a short delay can change which seams Lucian picks, and then the hints
  don't always win. They never suggest lookouts.

NOTES.md has the finer rules.

## What's proved

`stet prove` proves these rules of the game's workings, for every night and every order. They don't cover
how a line is read or a reply is worded, except where they say so.

**Sunrise**
- Squares that frozen seams join, by however long a path, are one sheet, and separate floes never are.
  Stones in one sheet finish just as they lay to each other.
- A sheet's run and swerve follow from its size and its punch, as above, and carry its stones just that far.
- Everyone gets exactly one partner, and no two people finish closer to each other than both do to their
  partners.
- The tracks, the chart and the gaps at sunrise come from the ice as it is, whatever your notes say.

**Your notes**
- Wherever the ice is different after an order, that order has an entry for it in your notebook. The entry
  is either your own work, or a noise from a square beside the seam.
- Your notes are right about the ice, except for the seams of squares that they mark as in doubt. Once
  you've read the mast and no doubt is left, the stones finish where your notes put them, unless the ice
  changes again. The last veer is by 04:20, and the last gust or frost by 02:00.
- A seam's opening or closing, a confided hope or the mast's reading gets into your notes only with an entry
  that tells how.
- A look by lantern, yours or a lookout's, corrects only the seams of its own square. Each correction is
  true, and is of a seam that your notes had as open and now have as closed, or the other way about.
- At the end of each turn, your notes are right about the seams of every post that has its lookout on watch.

**Secrets**
- Looking, reading your notes, a hint, a typing mistake or an order that's refused on the spot tells you
  nothing of unseen ice, unconfided hopes or weather that you haven't read of. An entry's words depend on no
  hope but the speaker's.
- The time that `when` gives for sawing, freezing or pouring depends only on what you've observed. The
  answer to `when watch` doesn't depend on a veer that you haven't read of, or on a gust or a frost to come.
- Lucian is the exception. He acts on what you don't know, so where he goes can be a clue.

**Time and walks**
- Only an order that isn't refused on the spot changes the game or takes any time.
- A line whose first word is `when` changes nothing at all, whatever follows. If its order would be refused
  on the spot, it gets that refusal.
- No order but a wait or a watch takes more than two hours plus the time of its job. Those two never move
  you.
- A line that has the word `here`, and is read as an order to saw, freeze or pour, leaves you on your square.

**The rest of the camp**
- Once Lucian has reached his seam, he never keeps at it while your lantern is lit on either side, or a
  lookout is on watch there. He never changes such a seam, even in the turn that the lookout arrives.
- No line moves a stone, or changes the hopes, the weather or the rounds that people were to walk. The wind
  depends only on the time. So does where each colleague but Lucian is, until an entry says that you've
  posted them.

## What's checked each time the game starts

The night can be won. The game draws nights from your seed, plays each through by its own hints, and shows
you only one that it has won. It's proved that this check is enough: some orders, none of them refused, lead
from dusk to a sunrise at which everyone gets the partner they hoped for, and they spend at least two hours
in waiting or keeping watch.

## What's only tested

`stet test --scripts` tests all of these, many of them on generated nights.

**Typing and printing**
- A line is read as you meant it, entries, maps and answers are worded and printed rightly, and the game
  never crashes. The example above runs as shown.
- No order is carried out with one of its words ignored, and a time of day, typed as four digits, never
  costs any time.
- Punch lands only where you stand, or on a square that you gave by its direction or its label. Work that
  says `here` gets the right reply, and follows the same rule within `suppose` and after `when`.
- The printed sunrise and forecast agree with a plain model of the rules, which covers how ties are broken.
- A player who reads only the printed entries knows just what the map shows, and hears of every change. No
  correction is made twice.

**Secrets**
- Whole games, with their orders and their answers to `when`, read the same in two nights that differ only
  in an unseen crack, unconfided hopes or the weather to come. Lucian does no meddling in these.
- Talk, punch and eavesdropping get secrets as described above.
- Someone whom you've talked to, given punch or posted knows that you're there until you part, and isn't
  overheard before then. Nobody who thinks that they're alone with their stone calls you "you".

**Time and walks**
- The times that `when` gives are right, except that work ends sooner if its seam turns out to have changed.
- A chase lasts the full two hours before you give up, and then leaves its job undone.
- A watch is the same as waiting a turn at a time until there's news, or it's 05:00 or sunrise.
- The flask holds three cups, and is filled at the urn.

**The rest of the camp**
- The weather keeps its times whatever you do, and so does Lucian in setting out. He picks the seam that
  does the most harm, and is done by 04:10.
- Only `post` makes a lookout, and it refuses the people and the squares that it should. Lookouts walk,
  arrive and rejoin their rounds as a plain model does, and two people never report the same thing.

**Nights and hints**
- A seed finds a night that can be won. If all 10,000 of its draws failed, it would get the night of seed 0,
  which does find one. Unless Lucian helps by accident, no night can be won by just two pieces of work.
- A hint is never refused, and its words give the order that the game played in its own check. Typing the
  hints into the built program wins, on 203 seeds.
- Hints deliver the happy couples that they promise, however late it is, unless the ice changes again.
