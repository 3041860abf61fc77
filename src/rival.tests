import ./player { drawn_night }

// Happy couples count for more than any distance.
fn harm(night: Night, take ice: Ice, seam: Seam) -> Int {
  ice.set_joint(seam, if ice.joint(seam) is :open { :closed(0) } else { :open })
  finish = Finish(Breakup(ice, night.weather.wind_at(sunrise)), night.stones)
  pairing = pair_off(finish)
  night.hopes.couples().sum(couple => {
    is_parted = pairing.partner(couple.first) != couple.second
    (if is_parted { 10_000 } else { 0 }) + finish.gap(couple.first, couple.second)
  })
}

test "Lucian picks the seam that does the most harm" (seed: Int) {
  night = drawn_night(seed)
  chosen = harm(night, night.dusk_ice, worst_errand(night, night.dusk_ice, 0).seam)
  expect all_seams.all(seam => harm(night, night.dusk_ice, seam) <= chosen)
}
