// These tests play whole games, and hold the paper and the voters to what was on the screen.
import ./samples { Sample, prose, spelled_out }
import ./town { Person }

type Answer = own_words(Sample) | same_again | repeat(u8) | yes | no | muddle | ask_for_pledges

// A stop, and all who were in earshot.
data Scene { venue: Text, crowd: List<Person> }

// A pledge as the player saw it being made, and then repeated.
data Witnessed { words: Text, scenes: List<Scene> }

// Where the person first heard it, if they did.
fn Witnessed.venue_for(self, person: Person) -> Text? {
  @scenes.first_where(scene => scene.crowd.has(person))?.venue
}

// The game, and what the player has read on its screen so far.
data Player {
  session: Game,
  venue: Text = "",
  crowd: List<Person> = [],
  offer: Text = "",
  record: List<Witnessed> = [],
}

fn between(text: Str, start: Str, end: Str) -> Str? {
  rest = try text.cut_text(start).1
  rest.cut_text(end).0
}

fn Player.new(seed: Int) -> Player {
  var player = Player { session: Game(seed) }, page = Page()
  player.session.open(edit page)
  player.read(page)
  player
}

fn Player.read(edit self, page: Page) {
  for at, line in page.lines {
    if not line.starts_with("In earshot: ") { continue }
    @venue = page.lines[at - 1].trim_chars(ascii_set("- ")).lower_ascii()
    names = between(prose(page), "In earshot: ", ".") else panic("the line is on the page")
    @crowd = Person.all.filter(person => names.contains(person.surname))
    @crowd.sort_by(person => names.cut_text(person.surname).0.size)
  }

  // The question comes last, and its label says who's asking.
  for at, line in page.lines {
    asker =
      Person.all.first_where(person => line.starts_with("{person.first_name}: ")) else continue
    question = page.lines[at..].map(row => row.trim()).join(" ")
    @offer = between(question, "Will you promise that ", "?") else panic("a question has an offer")
    expect @crowd.has(asker)
    @expect_heard(asker, question)
  }
}

// All that the person puts in quotes was said in their hearing, apart from Iris's own "shh". If
// they say where, it's where they first heard it.
fn Player.expect_heard(self, person: Person, speech: Str) {
  parts = speech.replace("\"shh\"", "shh").split('"').map(part => "{part}")
  for at in 1..parts.size by 2 {
    venues =
      @record.filter(seen => seen.words == parts[at]).filter_map(seen => seen.venue_for(person))
    expect not venues.is_empty()
    if parts[at + 1].words().first() is "at" | "in" | "on" | "by" {
      expect venues.any(venue => parts[at + 1].starts_with(" {venue}."))
    }
  }
}

fn Player.type_line(edit self, line: Str) -> Text {
  var page = Page()
  @session.respond(edit page, line)
  if prose(page).starts_with("Pledge {@record.size + 1}: ") {
    words = if line == "yes" { @offer } else { line }
    @record.push(Witnessed { words, scenes: [Scene { venue: @venue, crowd: @crowd }] })
  }

  if line.strip_prefix("repeat ")?.to_int() is some(wanted) {
    is_news =
      @record.get(wanted - 1) is some(seen) and @crowd.any(person => seen.venue_for(person) is none)
    expect prose(page).starts_with("Pledge {wanted}, again: ") == is_news
    expect prose(page).contains("Will you promise") == is_news
    if is_news {
      @record[wanted - 1].scenes.push(Scene { venue: @venue, crowd: @crowd })
    }
  }

  @read(page)
  prose(page)
}

fn Player.answer(edit self, answer: Answer) {
  line: Text = match answer {
    :own_words(sample) => sample.terms().text()
    :same_again => @record.last()?.words else "the pub closes"
    :repeat(choice) => "repeat {Int(choice) % (@record.size + 2)}"
    :yes => "yes"
    :no => "no"
    :muddle => "the pub closes and the pub opens"
    :ask_for_pledges => "pledges"
  }

  made_before = @record.size
  reply = @type_line(line)
  expect (@record.size > made_before) == (answer is :own_words(_) | :same_again | :yes)
  if answer is :ask_for_pledges {
    for at in 0..@record.size { expect reply.contains(@testimony(at)) }
  }
}

fn Player.testimony(self, at: Size) -> Text {
  seen = @record[at]
  var text = "Pledge {at + 1}: \"{seen.words}\", heard", named = List<Person>()
  for stop, scene in seen.scenes {
    newcomers = scene.crowd.filter(person => not named.has(person))
    named.extend(newcomers)
    if stop > 0 {
      text.add(if stop == seen.scenes.size - 1 { ", and" } else { "," })
    }

    text.add(" {scene.venue} by {spelled_out(newcomers)}")
  }

  "{text}."
}

// Holds the election, and returns how many pledges the paper quoted as having collided.
fn Player.check_paper(edit self) -> Int {
  edition = @type_line("vote")
  report = between(edition, "PROMISES THAT COLLIDED", " --- ") else panic("the paper has a report")

  // Once each pledge has been crossed out with its own crowd, no quote and no hearer is left.
  var rest = "{report}", quoted = 0
  for at in 0..@record.size {
    if rest.contains(@testimony(at)) { quoted += 1 }
    rest = rest.replace(@testimony(at), "")
  }

  expect not rest.contains("\"") and Person.all.all(person => not rest.contains(person.surname))

  for letter in edition.split_text("Dear Editor,").list()[1..] {
    (body, signature) = letter.cut_text("Yours, ")
    writer = Person.all.first_where(person => (signature else "").starts_with(person.first_name))
    @expect_heard(writer else panic("a letter is signed"), body)
  }

  quoted
}

test "the paper and the voters agree with the screen about who heard what" (
  seed: u16,
  answers: List<Answer>,
) {
  var player = Player(seed)
  for answer in answers { player.answer(answer) }
  _ = player.check_paper()
}

test "opposites said to every crowd on a long tour are all quoted" (seed: u16) {
  var player = Player(seed)
  for _ in 0..15 {
    _ = player.type_line("the pub closes")
    _ = player.type_line("keep the pub open")
  }

  expect player.check_paper() == 30
}

test "opposites repeated until the whole town has heard them name each voter once" (seed: u16) {
  var player = Player(seed)
  for line in ["the pub closes", "keep the pub open", "no"] { _ = player.type_line(line) }
  for _ in 0..20 {
    for line in ["repeat 2", "repeat 1", "no"] { _ = player.type_line(line) }
  }

  listed = player.type_line("pledges")
  expect Person.all.all(person => listed.count(person.surname) == 2)
  expect player.check_paper() == 2
}

// Holds the election, and returns the paper without the letters or who heard what.
fn Player.story_of_the_day(edit self) -> Text {
  var edition = @type_line("vote")
  for at in 0..@record.size {
    edition = edition.replace(@testimony(at), "Pledge {at + 1}.")
  }

  between(edition, "THE DITHERING ECHO", "--- LETTERS") else panic("there's a paper")
}

test "the same pledges make the same day, however often they're repeated" (
  seed: u16,
  answers: List<Answer>,
) {
  var player = Player(seed), plain = Player(seed)
  for answer in answers { player.answer(answer) }
  for at in reverse 0..player.record.size { _ = player.type_line("repeat {at + 1}") }
  for seen in player.record { _ = plain.type_line(seen.words) }
  expect player.story_of_the_day() == plain.story_of_the_day()
}
