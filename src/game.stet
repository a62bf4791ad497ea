// Answers each line that the player types.
import ./campaign { BadRepeat, Campaign }
import ./day
import ./english { capitalized }
import ./guide
import ./opinion
import ./page { Page }
import ./paper
import ./pledge { Terms, number }
import ./reading/lexicon
import ./reading/muddle { Muddle }
import ./reading/parse
import ./town

pub type Game { campaign: Campaign, pub readonly is_over: Bool = false }

// The campaign has no fixed length, but this many answers make a good paper.
const answers_between_nudges = 9

type Command =
  | accept
  | dodge
  | vote
  | show_town
  | show_pledges
  | help
  | quit
  | ask_again
  | repeat(Int)
  | bad_repeat(BadRepeat)
  | promise(Text)

fn command(line: Str) -> Command {
  claim if result is :promise(words) { words == lexicon.tidy(line) }

  words = lexicon.tidy(line)
  match words.lower_ascii()[..] {
    "yes" | "y" | "sure" | "of course" | "absolutely" | "ok" | "i promise" | "i will" => :accept
    "no" | "n" | "pass" | "dodge" | "no comment" | "never" => :dodge
    "vote" | "election" | "done" => :vote
    "town" => :show_town
    "pledges" => :show_pledges
    "help" | "?" => :help
    "quit" | "exit" => :quit
    "" => :ask_again
    lower => repeat_command(lower) else :promise(words)
  }
}

// Reads a tidied line, if its first word is "repeat".
fn repeat_command(words: Str) -> Command? {
  rest = try words.strip_prefix("repeat")
  if rest.get(0) is some(next) and next is not ' ' | ',' { return none }
  digits = rest.trim_start()
  if digits.is_empty() or not digits.bytes.all(c => c.is_digit()) { return :bad_repeat(:no_number) }

  // No campaign has more pledges than an Int can count.
  wanted = digits.parse_digits(10) else return :bad_repeat(:no_such_pledge)
  :repeat(wanted)
}

pub fn Game.new(seed: Int) -> Game { Game { campaign: Campaign(seed) } }

pub fn Game.open(self, edit page: Page) {
  guide.introduce(edit page)
  guide.describe_town(edit page)
  guide.explain(edit page)
  @announce_stop(edit page)
  @show_question(edit page)
}

fn Game.announce_stop(self, edit page: Page) {
  page.heading(@campaign.tour.venue().upper_ascii())
  crowd = @campaign.tour.crowd.map(person => "{person.full_name()} ({person.trade.name})")
  page.say("In earshot: {english.list(crowd)}.")
}

fn Game.show_question(self, edit page: Page) {
  page.gap()
  page.say(@campaign.question.text(), "{@campaign.tour.asker().first_name}: ")
}

fn Game.move_on(edit self, edit page: Page) {
  @campaign.take_next_question()
  if @campaign.tour.answers_given() % answers_between_nudges == 0 {
    page.gap()
    page.say("(Your agent, who has been taking notes, begs you to stop talking and type vote.)")
  }

  if @campaign.tour.has_just_arrived() { @announce_stop(edit page) }
  @show_question(edit page)
}

fn refuse(edit page: Page, advice: Str) { page.say("{advice} (Nothing was promised.)", "  ") }

fn read_back(edit page: Page, terms: Terms, label: Str) {
  page.say("{capitalized(terms.text())}.", "  {label}: ")
  for required in terms.all_conditions().flat_map(condition => condition.requirements) {
    if not required.is_old_news(town.dawn()) { continue }
    already = english.describe(required.facts, :stands)
    page.say(
      "(Your agent whispers that {already} already, so that can't happen until it's undone.)",
      "  ",
    )
  }
}

fn Game.promise(edit self, edit page: Page, words: Str) {
  made = @campaign.promise(words) catch problem {
    advice = match problem {
      lexicon.Unreadable(unreadable) => guide.advice_on_words(unreadable)
      Muddle(muddle) => guide.advice_on_grammar(muddle)
    }

    refuse(edit page, advice)
    return
  }

  read_back(edit page, made.terms, "Pledge {@campaign.pledges.size}")
  @move_on(edit page)
}

fn Game.repeat(edit self, edit page: Page, wanted: Int) {
  made = @campaign.repeat(wanted) catch problem {
    refuse(edit page, guide.advice_on_repeating(problem))
    return
  }

  read_back(edit page, made.terms, "Pledge {wanted}, again")
  @move_on(edit page)
}

fn Game.list_pledges(self, edit page: Page) {
  page.heading("ON THE RECORD")
  if @campaign.pledges.is_empty() { page.say("Nothing yet. Enjoy it.") }
  for at, made in @campaign.pledges { page.say(made.testimony(), "  Pledge {number(at)}: ") }
}

pub fn Game.hold_election(edit self, edit page: Page) {
  pledges = @campaign.pledges
  opinion.report_election(edit page, pledges)
  paper.print(edit page, day.live_through(town.dawn(), pledges), pledges)
  @is_over = true
}

// The words went on the record for the crowd that was there, unless they couldn't be read.
spec fn is_recorded(words: Str, earlier: Campaign, later: Campaign) -> Bool {
  if parse.terms(words, earlier.tour.asker()) returns terms {
    later.pledges.last() is some(made)
      and later.pledges == earlier.pledges + [made]
      and made.words == lexicon.tidy(words)
      and made.terms == terms
      and made.hearings is [only]
      and only.hearers == earlier.tour.crowd
      and only.venue == earlier.tour.venue()
  } else {
    identical(later, earlier)
  }
}

pub fn Game.respond(edit self, edit page: Page, line: Str) {
  // The record gains what was typed, the offer if that was a yes, or the new hearers of a repeat,
  // and never anything else.
  claim match command(line) {
    :promise(words) => is_recorded(words, old @campaign, @campaign)
    :accept => is_recorded(old @campaign.question.offer, old @campaign, @campaign)
    :repeat(wanted) if (old @campaign).can_repeat(wanted) => {
      campaign.is_repeated(wanted, old @campaign, @campaign.pledges)
    }
    else => @campaign.pledges == old @campaign.pledges
  }

  match command(line) {
    :accept => @promise(edit page, @campaign.question.offer)
    :promise(words) => @promise(edit page, words)
    :repeat(wanted) => @repeat(edit page, wanted)
    :bad_repeat(problem) => refuse(edit page, guide.advice_on_repeating(problem))
    :dodge => {
      @campaign.dodge()
      page.say("You look round for a baby. There are none.", "  ")
      @move_on(edit page)
    }
    :vote => @hold_election(edit page)
    :show_town => {
      guide.describe_town(edit page)
      @show_question(edit page)
    }
    :show_pledges => {
      @list_pledges(edit page)
      @show_question(edit page)
    }
    :help => {
      guide.explain(edit page)
      guide.give_examples(edit page)
      @show_question(edit page)
    }
    :ask_again => @show_question(edit page)
    :quit => {
      page.say("You withdraw, to spend more time with other people's babies.")
      @is_over = true
    }
  }
}
