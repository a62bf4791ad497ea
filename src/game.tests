// These tests play whole games, and hold the paper and the voters to what was on the screen.
import ./samples { Sample, prose, spelled_out }
import ./town { Person }

type Answer = own_words(Sample) | same_again | yes | no | muddle | ask_for_pledges

// A pledge as the player saw it being made.
data Witnessed { words: Text, venue: Text, crowd: List<Person> }

// The game, and what the player has read on its screen so far.
data Player {
  session: Game,
  venue: Text = "",
  crowd: List<Person> = [],
  offer: Text = "",
  record: List<Witnessed> = [],
}

fn between(text: Str, start: Str, end: Str) -> Str? {
  rest = try text.cut_text(start).1
  rest.cut_text(end).0
}

fn Player.new(seed: Int) -> Player {
  var player = Player { session: Game(seed) }, page = Page()
  player.session.open(edit page)
  player.read(page)
  player
}

fn Player.read(edit self, page: Page) {
  for at, line in page.lines {
    if not line.starts_with("In earshot: ") { continue }
    @venue = page.lines[at - 1].trim_chars(ascii_set("- ")).lower_ascii()
    names = between(prose(page), "In earshot: ", ".") else panic("the line is on the page")
    @crowd = Person.all.filter(person => names.contains(person.surname))
    @crowd.sort_by(person => names.cut_text(person.surname).0.size)
  }

  // The question comes last, and its label says who's asking.
  for at, line in page.lines {
    asker =
      Person.all.first_where(person => line.starts_with("{person.first_name}: ")) else continue
    question = page.lines[at..].map(row => row.trim()).join(" ")
    @offer = between(question, "Will you promise that ", "?") else panic("a question has an offer")
    expect @crowd.has(asker)
    @expect_heard(asker, question)
  }
}

// All that the person puts in quotes was said in their hearing, apart from Iris's own "shh".
fn Player.expect_heard(self, person: Person, speech: Str) {
  for at, part in speech.replace("\"shh\"", "shh").split('"').list() {
    if at % 2 == 1 {
      expect @record.any(seen => seen.words == part and seen.crowd.has(person))
    }
  }
}

fn Player.type_line(edit self, line: Str) -> Text {
  var page = Page()
  @session.respond(edit page, line)
  if prose(page).starts_with("Pledge {@record.size + 1}: ") {
    words = if line == "yes" { @offer } else { line }
    @record.push(Witnessed { words, venue: @venue, crowd: @crowd })
  }

  @read(page)
  prose(page)
}

fn Player.answer(edit self, answer: Answer) {
  line: Text = match answer {
    :own_words(sample) => sample.terms().text()
    :same_again => @record.last()?.words else "the pub closes"
    :yes => "yes"
    :no => "no"
    :muddle => "the pub closes and the pub opens"
    :ask_for_pledges => "pledges"
  }

  made_before = @record.size
  reply = @type_line(line)
  expect (@record.size > made_before) == (answer is :own_words(_) | :same_again | :yes)
  if answer is :ask_for_pledges {
    for at in 0..@record.size { expect reply.contains(@testimony(at)) }
  }
}

fn Player.testimony(self, at: Size) -> Text {
  seen = @record[at]
  "Pledge {at + 1}: \"{seen.words}\", heard {seen.venue} by {spelled_out(seen.crowd)}."
}

// Holds the election, and returns how many pledges the paper quoted as having collided.
fn Player.check_paper(edit self) -> Int {
  edition = @type_line("vote")
  report = between(edition, "PROMISES THAT COLLIDED", " --- ") else panic("the paper has a report")

  // Once each pledge has been crossed out with its own crowd, no quote and no hearer is left.
  var rest = "{report}", quoted = 0
  for at in 0..@record.size {
    if rest.contains(@testimony(at)) { quoted += 1 }
    rest = rest.replace(@testimony(at), "")
  }

  expect not rest.contains("\"") and Person.all.all(person => not rest.contains(person.surname))

  for letter in edition.split_text("Dear Editor,").list()[1..] {
    (body, signature) = letter.cut_text("Yours, ")
    writer = Person.all.first_where(person => (signature else "").starts_with(person.first_name))
    @expect_heard(writer else panic("a letter is signed"), body)
  }

  quoted
}

test "the paper and the voters agree with the screen about who heard what" (
  seed: u16,
  answers: List<Answer>,
) {
  var player = Player(seed)
  for answer in answers { player.answer(answer) }
  _ = player.check_paper()
}

test "opposites said to every crowd on a long tour are all quoted" (seed: u16) {
  var player = Player(seed)
  for _ in 0..15 {
    _ = player.type_line("the pub closes")
    _ = player.type_line("keep the pub open")
  }

  expect player.check_paper() == 30
}
