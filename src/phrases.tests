// Words for tests to build lines from, and a reader for those lines.
import ./commands { Command, parse }

// The player stands at C4, at 21:00.
pub fn read(line: Str) -> Command { parse(line, :c4, 6) }

pub const small_words: List<Text> = ["the", "a", "to", "on", "in", "for", "with", "and"]

pub const other_words: List<Text> = """
  go move find talk offer post dismiss light douse wait sleep watch fill read saw freeze pour quit
  north b2 c2 mast urn mei 30 -30 ice seam punch cup flask lantern here out xyzzy
  """.words()
  .map(word => Text(word))
