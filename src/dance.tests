import ./fixtures { in_a_row }

fn initials(pairing: Pairing) -> Text {
  pairing.couples().map(couple => couple.first.initial() + couple.second.initial()).join(" ")
}

test "the closest pair goes first, even if that strands their neighbors" {
  expect initials(pair_off(in_a_row([-4, -2, -1, 1, 7, 7, 8, 8]))) == "OJ TG ML KY"
}

test "a tie goes to whoever is first on the roster" {
  expect initials(pair_off(in_a_row([0; cast_size]))) == "OT GJ ML KY"
  expect initials(pair_off(in_a_row([1, 4, 0, 2, 7, 7, 8, 8]))) == "OG TJ ML KY"
}

test "people pair off as if every gap were measured and the list read from the top" (
  finish: Finish,
) {
  var measured = List<(Int, Int, Int)>()
  for a, here in finish.points {
    for b, there in finish.points {
      gap = Int(here.x - there.x).pow(2) + Int(here.y - there.y).pow(2)
      if a < b { measured.push((gap, a, b)) }
    }
  }

  pairing = pair_off(finish)
  var taken = Set<Int>()
  for (_, a, b) in measured.sorted() {
    if taken.has(a) or taken.has(b) { continue }
    taken.extend([a, b])
    expect pairing.partner(Person.all[a]) == Person.all[b]
  }

  expect pairing.couples().size == couple_count
}
