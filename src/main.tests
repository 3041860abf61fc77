// These tests run the real main on a simulated machine.
import server/scenarios { run_command }

fn with_game(scene: fn()) { scenarios.run(main, autostart: false, scene) }

test "a seed gives the same night each time" with scenarios {
  with_game(() => {
    first = run_command("--seed 7", input: "map\nnorth\n")
    expect first.exit_code == 0 and first.stdout.contains("Night no. 7.")
    expect run_command("--seed 7", input: "map\nnorth\n") == first
  })
}

test "a large seed gets its own night" with scenarios {
  seed = each(123_457, Int.max_value(), Int.min_value())
  var session = Session(deal(seed))
  map = session.answer("map").lines.join("\n")
  with_game(() => {
    expect run_command("--seed={seed}", input: "map\n").stdout.contains(map)
  })
}

test "nothing is read after quit" with scenarios {
  with_game(() => {
    expect run_command("", input: "quit\nnorth\n").stdout.ends_with("will have to manage.\n\n")
  })
}

test "a seed that isn't a number is refused" with scenarios {
  with_game(() => { expect run_command("--seed x").exit_code == 2 })
}
