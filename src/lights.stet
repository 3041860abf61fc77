// Which seams have a lantern on them, and what that means for Lucian. Only claims use this.
part of game

// This person has a lantern on one side of the seam: yours if it's lit, or a lookout's on watch.
spec fn Game.has_light_on(self, seam: Seam, person: Person) -> Bool {
  if person == :you {
    @is_lit and seam.touches(@square)
  } else {
    @duty_of(person) is :on_watch(post) and seam.touches(post)
  }
}

spec fn Game.is_watched(self, seam: Seam) -> Bool {
  any person: Person { @has_light_on(seam, person) }
}

// Lucian has reached his seam and hasn't given up, though this person has a light on it.
spec fn Game.lets_rival_meddle_before(self, person: Person) -> Bool {
  @rival.errand is some(errand)
    and @rival.square == errand.seam.near
    and @has_light_on(errand.seam, person)
}

spec fn Game.lets_rival_meddle_in_the_light(self) -> Bool {
  any person: Person { @lets_rival_meddle_before(person) }
}
