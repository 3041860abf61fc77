// Plays one night on standard input and output.
import cli
import io
import ./deal { deal }
import ./page { Page }
import ./session { Session }

// Partners for the Stone Dance: a text adventure about matchmaking on thin ice.
data Options {
  seed: Int?,  // play night number N, which is the same every time
}

Options is cli.Cli { seed as "--seed N" }

fn print_page(page: Page) {
  for line in page.lines { Console.print(line) }
  if not page.lines.is_empty() { Console.print("") }
}

fn main() -> u8 {
  options = cli.read<Options>("stone-dance") catch e { return cli.report(e) }
  seed = options.seed else Random.below(1_000_000)
  var session = Session(deal(seed))
  print_page(session.opening(seed))

  var input = io.stdin()
  while not session.is_over() {
    line = input.read_line() catch e { return io.report(1, "stone-dance: {e}") }
    print_page(session.answer((line else break).utf8_lossy()))
  }

  0
}
