// What each voter wants. Many of the wishes are opposites, so nobody can please everyone.
import ./reading/parse
import ./town { Fact, Person }

// The words are a pledge that would grant the wish, and the pitch is the voter's case for it.
pub data Wish { words: Text, pitch: Text, facts: List<Fact> }

pub fn wish(person: Person, words: Str, pitch: Str) -> Wish {
  terms = parse.terms(words, person) catch _ { panic("a wish is worded as a pledge") }
  Wish { words, pitch, facts: terms.effects }
}

fn wording(person: Person) -> [(Str, Str); 2] {
  match person {
    :agnes => [
      ("every baker gets a goat", "Something has to eat yesterday's buns."),
      ("the pub closes", "I get up at four, which is when the pub reaches the chorus."),
    ]
    :barnaby => [
      ("the bakery closes", "I haven't had a lie-in for thirty-one years."),
      ("Hamish loses his tuba", "I live next door to Hamish. My souffles keep collapsing."),
    ]
    :cora => [
      (
        "no baker gets a goat",
        "Goats are not for amateurs. I've seen how those bakers look at mine.",
      ),
      ("the bridge closes", "My goat has been commuting, and won't say where."),
    ]
    :dennis => [
      ("the pub stays open", "The pub is the only place that gets my post."),
      ("every farmer gets a medal", "My marrow has won three prizes. I have won none."),
    ]
    :edith => [
      ("the library opens", "Year Four have read the school's book."),
      ("nobody sings", "I have sat through twenty-six nativity plays."),
    ]
    :felix => [
      ("everyone sings", "I have written an oratorio about the bypass. It needs the whole town."),
      ("the school closes", "I just need one day to finish the marking from 2019."),
    ]
    :gwen => [
      ("the pool opens", "I fixed that pool. It's the only thing I've ever finished."),
      ("the bridge stays open", "I left my van on the other side of the river."),
    ]
    :hamish => [
      ("everyone gets a tuba", "People only complain about the tuba because they feel left out."),
      ("every plumber dances", "Twenty years under sinks, and nobody asks if I can tango."),
    ]
    :iris => [
      ("the museum opens", "The museum has a very important spoon, and my coat."),
      ("nobody has a tuba", "I have been saying \"shh\" to a tuba since March."),
    ]
    :jasper => [
      ("the library stays closed", "I've got the books in order at last. I don't want them read."),
      ("every librarian gets a bicycle", "We can't catch the overdue borrowers on foot."),
    ]
  }
}

pub fn of(person: Person) -> List<Wish> {
  wording(person).map(((words, pitch)) => wish(person, words, pitch))
}

test "every wish can be promised" {
  expect of(each(Person.all)).all(wanted => not wanted.facts.is_empty())
}
