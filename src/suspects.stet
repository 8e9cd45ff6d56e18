// What anyone who has heard the announcements can work out about the two passwords.
import ./duel { Event, Side, warmth_at }
import ./reach { Reach }
import ./rulebook { Rulebook }
import ./word { Word, edit_distance }

// For each side, the words that could be its password.
pub type Suspects { human: List<Word>, computer: List<Word> }

pub fn Suspects.new(book: Rulebook) -> Suspects {
  Suspects { human: book.allowed, computer: book.allowed }
}

pub fn Suspects.for_side(self, side: Side) -> edit List<Word> {
  if side == :human { @human } else { @computer }
}

// `book` is the rulebook as it stands just after the event.
pub fn Suspects.hear(edit self, event: Event, book: Rulebook) {
  // Any allowed word that a repair could have made of a suspect is a suspect.
  claim if event is :repaired(owner, cost) {
    every was in (old self).for_side(owner) {
      every word in book.allowed {
        if book.keypad.accepts(was) and edit_distance(was, word) == cost {
          @for_side(owner).has(word)
        }
      }
    }
  }

  match event {
    :ruled(author, rule, broke_password) => {
      @for_side(author).retain(word => rule.allows(word))
      @for_side(author.rival()).retain(word => rule.allows(word) != broke_password)
    }
    :repaired(owner, cost) => {
      reach = Reach(book.keypad, @for_side(owner), cost)
      edit words = @for_side(owner)
      words = book.allowed.filter(word => reach.has(word))
    }
    :guessed(guesser, guess, warmth) => {
      @for_side(guesser.rival()).retain(word => warmth_at(guess.distance_to(word)) == warmth)
    }
  }
}

// What `hear` leaves, for claims, which can't make a call that edits.
pub fn Suspects.after(self, event: Event, book: Rulebook) -> Suspects {
  var suspects = copy self
  suspects.hear(event, book)
  suspects
}
