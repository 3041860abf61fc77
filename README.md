# Partners for the Stone Dance

A text adventure about matchmaking on thin ice. It's the last night at a dry lake research camp. At
sunrise the ice will sail everyone's adopted stones across the mud, and those whose stones finish
closest will dance together. You can't touch a stone, but you have a lantern, a saw and a flask of hot
punch, and ten hours in which to learn who hopes for whom. Your rival has the spare saw.

## Playing

    stet build
    tmp/main              # a new night
    tmp/main --seed 5     # night number 5, which is the same every time

Type one command on each line. `help` lists them all, and `rules` explains how stones sail. A night
might begin like this:

    map
    talk to Odile
    offer Lucian punch
    read mast
    forecast
    suppose saw A1-A2, pour C3
    hint

A sheet runs downwind by one square for each square of its ice, up to four, and then swerves two
squares to its right, less one for each cup of punch in it. So sawing and freezing steer one way, and
punch steers the other. `forecast` and `suppose` do the arithmetic from what you've observed, and take
no game time. `hint` suggests the next step, and `sleep` skips to sunrise.

## What's proved

- Stones on either side of a firm seam leave the same track, and so all those in one sheet do.
- Everyone gets exactly one partner, and no two people finish closer to each other than both do to
  their partners.
- The notebook's record of the ice is right, except at squares that it marks as in doubt. Once you've
  read the mast and no doubt is left, it has the true stones, seams, punch and sunrise wind.
- No order moves a stone, or changes the hopes, the rounds or the weather that were settled at dusk.
- An order that's refused on the spot changes nothing, not even the time.

## What's checked each time the game starts

The night can be won. Before you see it, the game plays it through by its own hints, which use only
what a player can observe, and keeps it only if all four couples end up happy with two hours to spare.
It's proved that the dealer returns no night that hasn't passed this check. A seed whose 10,000 draws
all failed would get the night of seed 0, which is tested. The guarantee is from dusk: you can still
run out of time, or pour punch that you regret.

## What's only tested

- That separate floes are never taken for one sheet, how far each sheet goes, and how ties are broken.
- That each change to the ice is announced, and that a forecast with nothing left in doubt comes true.
- That people and weather carry on whatever you do, and how secrets, the flask and the rival work.
- That reading and typing mistakes take no time, and everything about parsing and printing.
- That typing the hints into the built program wins, on 203 seeds.
