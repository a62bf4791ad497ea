// Plays typed lines, for tests of what then happens.
import server/scenarios { run_command }
import ./collisions
import ./day
import ./english { describe }
import ./main
import ./pledge { number }
import ./samples { typed }
import ./town { Fact }

// What the real main prints for these lines on a simulated machine, as running text.
pub fn transcript(input: Str) -> Text {
  played = run_command("--seed 1", input: input)
  expect played.exit_code == 0 and played.stderr == ""
  played.stdout.words().list().join(" ")
}

pub fn after_typing(input: Str, check_output: fn(Str)) {
  scenarios.run(main.main, autostart: false, () => check_output(transcript(input)))
}

// Each line is refused with this advice, and Agnes's question is still open after them.
pub fn expect_refused(lines: [Str], advice: Str = "") {
  after_typing("{lines.join("\n")}\nyou sing\nvote", text => {
    expect text.count("{advice} (Nothing was promised.)") == lines.size
    expect text.contains("Pledge 1: Agnes will be singing.")
      and text.contains("took office with 1 pledge,")
  })
}

pub fn expect_read_back(line: Str, meaning: Str) {
  after_typing(line, text => { expect text.contains("Pledge 1: {meaning}.") })
}

// What each pledge changed, in the order that they took effect.
pub fn events(lines: [Str]) -> List<Text> {
  lived = day.live_through(town.dawn(), typed(lines))
  lived.steps.map(step => "{number(step.pledge)}: {describe(step.changes, :happened)}")
}

// The two sides of each collision, and what it was over.
pub fn disputes(lines: [Str]) -> List<Text> {
  collisions.find(day.live_through(town.dawn(), typed(lines))).map(found => {
    facts = found.matters.map(matter => Fact { matter, is_so: true })
    "{found.backers.map(number)} v {found.opponents.map(number)}: {describe(facts, :stands)}"
  })
}
