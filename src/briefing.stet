// The opening page, and the help.
import ./cast { Person }
import ./page { Page }

pub fn write_opening(edit page: Page, seed: Int, own_hope: Person) {
  page.line("PARTNERS FOR THE STONE DANCE")
  page.line("Field notebook, Lake Perhaps research camp. Night no. {seed}.")
  page.paragraph("""
    Last night of the season. It has rained, for once, and seven centimeters of water are freezing
    on the dry lake. At sunrise (06:00) the ice will break up, and the wind will sail it across the
    mud with our stones aboard.
    """)
  page.paragraph("""
    By tradition, those whose stones finish closest dance together at the farewell breakfast.
    Touching a stone is forbidden. The rules say nothing about the ice. I have signed out a lantern,
    a saw and a flask of hot punch, for scientific reasons.
    """)
  page.paragraph("""
    Everyone here secretly hopes for someone, and every hope is returned, which eight trained
    observers have failed to notice. I myself have no preference. ({own_hope.title}.) Lucian
    has bet a case of whisky that nobody gets who they want, and he doesn't like to leave things to
    chance.
    """)
  page.paragraph("HELP lists what I can do, and RULES explains how stones sail.")
}

const help_rows: List<(Text, Text)> = [
  ("north, s, go B2", "Walk, at 10 minutes a square. GO also takes a landmark."),
  ("find Mei", "Follow someone's lantern until I catch up."),
  ("talk to Mei", "People drop a hint at first, and confide later if we're alone."),
  ("offer Mei punch", "Costs a cup, and gets the secret at once."),
  ("post Mei at B2", "Make a lookout of someone who has confided. Costs a cup."),
  ("dismiss Mei", "Wave a lookout off watch, from anywhere. Takes no time."),
  ("douse, light", "In the dark I can overhear people talking to their own stones."),
  ("saw east, saw B2-C2", "Cut a seam open. Takes 20 minutes."),
  ("freeze north", "Close a seam. Takes 10 minutes, and holds after 30."),
  ("pour, pour B2", "Weaken a whole sheet with a cup of punch. There's no undoing it."),
  ("fill", "Refill the flask at the urn (C4)."),
  ("read mast", "Learn which way the wind will blow at sunrise (C2)."),
  ("wait, wait 30", "Let 10 minutes pass, or more. SLEEP lasts until sunrise."),
  ("watch", "Wait until something happens, or 05:00 comes, or sunrise."),
  ("look, map", "Look around (or at someone), or at the survey of the ice."),
  ("people", "Where everyone is, and whose stone is whose."),
  ("notes", "Who hopes for whom, as far as I know."),
  ("forecast", "The tracks and the couples, if nothing else changes."),
  ("suppose saw B2-C2", "The same, with some work penciled in. Several can be listed."),
  ("when talk to Mei", "When I'd be done with any order, and where, without doing it."),
  ("hint", "What I ought to do next, going only by my notes."),
  ("rules, help, quit", "How stones sail, this page, and the way out."),
]

pub fn write_help(edit page: Page) {
  for (example, meaning) in help_rows { page.hang(example.pad_end(22), meaning) }
  page.paragraph("""
    If a job is somewhere else, I walk there first. Looking, reading my notes and thinking take no
    time at all.
    """)
}

pub fn write_rules(edit page: Page) {
  page.say("Summary of findings, 1948 to date:")
  page.hang(
    "1. ",
    "Squares joined by frozen seams are one sheet. All the stones in a sheet travel together.",
  )
  page.hang(
    "2. ",
    """
      THE RUN. At sunrise each sheet runs downwind, one square for each square of ice in it, up to
      four. Sawing makes sheets smaller, and freezing makes them bigger.
      """,
  )
  page.hang(
    "3. ",
    """
      THE SWERVE. Then the wind veers, and each sheet swerves two squares to its right. One cup of
      punch anywhere in the sheet makes that one square, and two cups make it none.
      """,
  )
  page.hang(
    "4. ",
    "Thin ice rides over thin ice, so nothing collides, and there's lake to spare beyond the grid.",
  )
  page.hang(
    "5. ",
    """
      THE DANCE. The closest two stones pair off, then the closest two of the rest, and so on. A tie
      goes to the couple that comes first on the roster (see PEOPLE).
      """,
  )
  page.hang(
    "6. ",
    """
      Gusts, frosts and Lucian change the ice, but never quietly. Lucian gives up if my lantern
      reaches his seam before he has finished.
      """,
  )
  page.hang(
    "7. ",
    """
      LOOKOUTS. Anyone who has confided, except Lucian, will walk to a post and stay until sunrise,
      unless posted elsewhere or dismissed. Once there, they call any change in that square's seams,
      and their lantern stops Lucian as mine does. They are still company, and can spoil a private
      talk. WATCH waits for the next news, from them or from anywhere.
      """,
  )
}
