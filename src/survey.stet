// The ice as it is, beside the ice as your notebook has it.
import ./clock { Turn }
import ./deeds { Deed }
import ./ice { Ice, Joint }
import ./lake { Seam, Square, all_seams, seam_slots, square_count }

// A square is in doubt from when you hear a noise there until its seams are seen by lantern, yours
// or that of a lookout on watch there.
pub type Survey {
  pub readonly actual: Ice,
  pub readonly noted: Ice,
  doubts: [Bool; square_count] = [false; square_count],
}
  // The notebook is right about all the ice, except for seams of the squares that are in doubt.
  claim every seam in all_seams {
    @doubts[Int(seam.near)] or @noted.joint(seam) == @actual.joint(seam)
  }
  claim @noted.cups == @actual.cups
  // The slots at the grid's edge, which belong to no seam, never differ.
  claim every slot in 0..seam_slots {
    @noted.joints[slot] == @actual.joints[slot] or any seam in all_seams { seam.slot() == slot }
  }

// You surveyed the whole grid at dusk.
pub fn Survey.new(ice: Ice) -> Survey { Survey { actual: ice, noted: ice } }

pub fn Survey.is_in_doubt(self, square: Square) -> Bool { @doubts[Int(square)] }
pub fn Survey.doubted(self) -> List<Square> { Square.all.filter(square => @is_in_doubt(square)) }

// Your own work goes straight into the notebook.
pub fn Survey.work(edit self, deed: Deed, now: Turn) {
  deed.apply(edit @actual, now)
  deed.apply(edit @noted, now)
}

// Anyone else's work, and the weather's, you only hear.
pub fn Survey.disturb(edit self, seam: Seam, joint: Joint) {
  @actual.set_joint(seam, joint)
  @doubts[Int(seam.near)] = true
}

// Notes the seams around a square as they are, and returns those that have opened or closed. One
// that has only closed again, at another time, is no news.
pub fn Survey.inspect(edit self, square: Square) -> List<Seam> {
  claim @actual == old @actual and not @is_in_doubt(square)
  claim every seam: Seam {
    @noted.joint(seam)
      == if seam.touches(square) { @actual.joint(seam) } else { (old @noted).joint(seam) }
  }

  claim every seam: Seam {
    result.has(seam) == (@noted.is_open(seam) != (old @noted).is_open(seam))
  }

  claim every seam in result { seam.touches(square) }

  seen = all_seams.filter(seam => seam.touches(square))
  corrected = seen.filter(seam => @noted.is_open(seam) != @actual.is_open(seam))
  for done, seam in seen {
    invariant every other: Seam {
      @noted.joint(other) == (old @noted).joint(other) or seen.has(other)
    }

    invariant every earlier in seen[..done] { @noted.joint(earlier) == @actual.joint(earlier) }

    @noted.set_joint(seam, @actual.joint(seam))
  }

  @doubts[Int(square)] = false
  corrected
}
