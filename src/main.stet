import cli
import io
import ./game { Game }
import ./page { Page }

// Promises to Everyone: run for mayor, and then live with what you said.
data Options {
  seed: Int?,  // meet the same voters as any other game with this seed, given the same answers
}

Options is cli.Cli { seed as "--seed N" }

fn show(page: Page) {
  for line in page.lines { Console.print(line) }
}

fn play(seed: Int) {
  var session = Game(seed), input = io.stdin(), opening = Page()
  session.open(edit opening)
  show(opening)
  while not session.is_over {
    var reply = Page()
    match input.read_line() {
      some(line) => session.respond(edit reply, line.utf8_lossy())
      none => session.hold_election(edit reply)
    }

    show(reply)
  }
}

fn main() -> u8 {
  options = cli.read<Options>("promises") catch e { return cli.report(e) }
  play(options.seed else Random.below(1_000_000)) catch e { return io.report(1, "promises: {e}") }
  0
}
