// Lucian, who has bet that nobody will get the partner they want, and means to collect.
import ./cast { Person }
import ./clock { Turn, sunrise }
import ./dance { Finish, pair_off }
import ./ice { Ice, Joint }
import ./lake { Seam, Square, all_seams }
import ./night { Night }
import ./sailing { Breakup }

// He works slowly enough that you can catch him at it, if you're near.
const meddling_turns = 3

// He goes to the near side of the seam, and leaves it as `joint` says.
pub data Errand { seam: Seam, joint: Joint, turns_worked: Int = 0 }

pub type Mischief = set_out | began(Errand) | caught(by: Person) | finished(Errand)

pub type Rival { pub readonly square: Square, pub readonly errand: Errand? = none }

pub fn Rival.new(night: Night) -> Rival { Rival { square: night.round_of(:lucian).square_at(0) } }

// He drops his errand if he has reached its seam, and a lit lantern is on either side of it.
pub fn Rival.give_up_if_seen(edit self, lantern: Square) -> Bool {
  is_seen = @errand is some(errand) and @square == errand.seam.near and errand.seam.touches(lantern)
  if is_seen { @errand = none }
  is_seen
}

// Takes his turn, which he loses if he has just been caught.
pub fn Rival.act(edit self, night: Night, ice: Ice, now: Turn) -> Mischief? {
  edit errand = @errand else {
    if night.sorties.has(now) {
      @errand = worst_errand(night, ice, now)
      return :set_out
    }

    @square = @square.step_toward(night.round_of(:lucian).square_at(now))
    return none
  }

  if @square != errand.seam.near {
    @square = @square.step_toward(errand.seam.near)
    return none
  }

  errand.turns_worked += 1
  if errand.turns_worked == 1 { return :began(errand) }
  if errand.turns_worked <= meddling_turns { return none }
  @errand.take().map(done => Mischief.finished(done))
}

// The one seam whose change leaves the fewest happy couples, and then the hopeful farthest apart.
// He never uses punch, so whatever he does can be undone.
fn worst_errand(night: Night, ice: Ice, now: Turn) -> Errand {
  errands = all_seams.map(seam => Errand {
    seam,
    joint: if ice.is_open(seam) { :closed(now) } else { :open },
  })

  errands.min_by(errand => {
    var spoiled = ice
    spoiled.set_joint(errand.seam, errand.joint)
    finish = Finish(Breakup(spoiled, night.weather.wind_at(sunrise)), night.stones)
    distance = night.hopes.couples().sum(couple => finish.gap(couple.first, couple.second))
    (pair_off(finish).couples_shared_with(night.hopes), -distance)
  }) else panic("the grid has seams")
}
