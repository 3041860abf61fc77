// WAIT and SLEEP, and then WATCH.
import ./clock { time_of }
import ./fixtures { plain_night }
import ./phrases { other_words, read, small_words }
import ./player { night_five, play_at_random, unwrapped }

expect read(each("wait", "wait here")) == :order(:wait(7))
expect read(each("wait for 25 minutes", "sleep 30")) == :order(:wait(9))
expect read(each("sleep", "wait 999")) == :order(:wait(sunrise))
expect read(each("wait 0", "wait soon", "wait 2 hours", "wait 9223372036854775807")) fails :how_long

// Every string of up to `size` digits, but the empty one.
fn numerals(size: Int) -> List<Text> {
  var found = List<Text>()
  for width in 1..=size {
    for number in 0..10.pow(width) { found.push(number.zero_pad(width)) }
  }

  found
}

test "a wait takes 1 to 999 minutes, written plainly, and no other number" {
  verb = each("wait", "z", "sleep")
  unit = each("", " minutes")
  allowed = Map.of_pairs(List.filled_by(999, at => ("{at + 1}", at + 1)))
  for numeral in numerals(4) + numerals(2).flat_map(digits => ["+{digits}", "-{digits}"]) {
    line = "{verb} {numeral}{unit}"
    if allowed.get(numeral) is some(minutes) {
      expect (line, read(line)) == (line, :order(:wait(min(6 + (minutes + 9) / 10, 60))))
    } else {
      expect read(line) fails :how_long
    }
  }
}

test "a wait of three digits is read as minutes, and sunrise cuts it short" {
  var session = night_five()
  expect unwrapped(session.answer("wait 300")).contains("[01:00 | C4 |")
  expect unwrapped(session.answer("wait 999")).ends_with("Happy couples: 0 of 4.")
}

test "a clock time isn't taken for minutes" {
  how_long = "For how long? Give a number of minutes, as in WAIT 30."
  var session = night_five()
  expect unwrapped(session.answer("wait 2300")) == how_long and session.game.now == 0

  _ = session.answer("wait 360")
  for line in ["wait 0300", "sleep 0300 minutes", "z 030", "wait +30", "wait 1000"] {
    expect unwrapped(session.answer(line)) == how_long and time_of(session.game.now) == "02:00"
  }

  expect unwrapped(session.answer("wait 15 minutes")).contains("[02:20 | C4 |")
}

type MinuteOfDay = Int where 0 <= it < 24 * 60

// Only an order takes time, so this covers a verb that learns to take a number later on.
test "no line with a time of day in it is an order" (minute: MinuteOfDay) {
  time = "{(minute / 60).zero_pad(2)}{(minute % 60).zero_pad(2)}"
  vocabulary = small_words + other_words + ["z", "until", "minutes"]
  for first in vocabulary {
    for other in vocabulary + [""] {
      for line in ["{first} {other} {time}", "{first} {time} {other}", "{time} {first} {other}"] {
        is_order = (read(line) is :order(_)) catch _ { false }
        expect (line, is_order) == (line, false)
      }
    }
  }
}

test "a long wait leaves out who passed by, but not the weather" {
  var game = Game(plain_night())
  game.perform(:wait(12))
  expect game.entries.map(entry => entry.event) == [:waited, :wind_veered(:south)]
}

test "half an hour is the longest wait that lists who passed by" {
  var game = Game(plain_night())
  game.perform(:wait(4))
  turns = each(3, 4)
  game.perform(:wait(4 + turns))
  expect game.entries.any(entry => entry.event is :moved_on(:gus, _)) == (turns == 3)
}

expect read(each("watch", "WATCH")) == :order(:watch)
expect read(each("watch Lucian", "watch here", "watch for", "watch 30")) fails :stray_words

test "a watch stops for news and at 05:00, but not for passers-by" {
  // Gus leaves the urn at 21:00, and the wind veers at 21:40 and 03:30.
  var game = Game(plain_night()), stops = List<Text>()
  while not game.is_over() {
    game.perform(:watch)
    stops.push(clock.time_of(game.now))
  }

  expect stops == ["21:40", "03:30", "05:00", "06:00"]
  expect game.entries.all(entry => entry.event is :kept_watch | :wind_veered(_))
}

test "a watch begun at 04:50 lasts a turn, and a later one goes on until sunrise" {
  (begun, ended): (Turn, Turn) = each((53, 54), (54, 60), (55, 60), (59, 60))
  var game = Game(plain_night())
  game.perform(:wait(begun))
  game.perform(:watch)
  expect game.now == ended
}

test "a watch is the same as waiting a turn at a time until there's news" (
  seed: Int,
  orders: List<Order>,
) {
  var watching = play_at_random(seed, orders)
  if watching.is_over() { return }

  var waiting = copy watching, news = List<Entry>()
  kept = waiting.entries + [Entry { at: waiting.now, event: :kept_watch }]
  loop {
    entries_before = waiting.entries.size
    waiting.perform(:wait(waiting.now + 1))
    news = waiting.entries[entries_before..].filter(
      entry => entry.event is not :waited | :came_by(_) | :moved_on(_, _)
    )
    if not news.is_empty() or clock.time_of(waiting.now) is "05:00" | "06:00" { break }
  }

  watching.perform(:watch)
  expect watching == Game { ..waiting, entries: kept + news }
}
