import cli
import ./guide
import ./page { Page }

// Promises to Everyone: run for mayor, and then live with what you said.
data Options {}

Options is cli.Cli

fn show(page: Page) {
  for line in page.lines { Console.print(line) }
}

fn main() -> u8 {
  _ = cli.read<Options>("promises") catch e { return cli.report(e) }
  var page = Page()
  guide.introduce(edit page)
  guide.describe_town(edit page)
  show(page)
  0
}
