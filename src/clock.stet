// The night is counted in turns of ten minutes, from 20:00 to sunrise at 06:00.

pub const sunrise = 60
pub const minutes_per_turn = 10

pub type Turn = Int where 0 <= it <= sunrise

pub fn time_of(turn: Turn) -> Text {
  minutes = 20 * 60 + turn * minutes_per_turn
  "{(minutes / 60 % 24).zero_pad(2)}:{(minutes % 60).zero_pad(2)}"
}

expect time_of(0) == "20:00" and time_of(25) == "00:10" and time_of(sunrise) == "06:00"
