// The computer player. All that it's given is its own view of the game, and the announcements.
import random { Rng }
import ./champion
import ./duel { Event }
import ./form { is_open }
import ./house { House }
import ./hunches { Hunch, first_hunches, hunches_after }
import ./keypad { Keypad }
import ./regular
import ./rival { Rival }
import ./rookie
import ./rulebook { Rulebook }
import ./shape { has_shape, keys_for, shapes }
import ./view { Move, View }
import ./word { Word, edit_distance }

// A rival, with what it keeps in mind from one turn to the next.
pub type Mind = rookie | regular | champion(List<Hunch>)

pub fn Mind.new(rival: Rival, suspects: [Word]) -> Mind {
  match rival {
    :rookie => :rookie
    :regular => :regular
    :champion => :champion(first_hunches(suspects))
  }
}

// `book` is the rulebook as it stands just after the event.
pub fn Mind.after(self, event: Event, book: Rulebook) -> Mind uses nothing {
  if self is :champion(hunches) { :champion(hunches_after(hunches, event, book)) } else { self }
}

pub fn choose_move(view: View, mind: Mind, edit rng: Rng) -> Move uses nothing {
  claim (result is :repair(_)) == view.must_repair

  // No allowed word is cheaper than its repair, and it only tries a rule that's open, that its
  // own password obeys, and that some suspect breaks.
  claim match result {
    :repair(word) => view.book.allowed.has(word) and every other in view.book.allowed {
      edit_distance(view.password, word) <= edit_distance(view.password, other)
    }
    :impose(rule) => rule.allows(view.password)
      and is_open(rule, view.round)
      and any word in view.suspects { not rule.allows(word) }
    :guess(_) => true
  }

  // Once it knows the rival's password, its move wins.
  claim if view.suspects is [known] {
    match result {
      :guess(word) => word == known
      :impose(rule) => every word in view.book.allowed {
        not rule.allows(word) or edit_distance(known, word) > view.rival_edits_left
      }
      :repair(_) => true
    }
  }

  if view.must_repair { return :repair(choose_repair(view, mind, edit rng)) }
  if view.suspects is [only] { return :guess(only) }

  match mind {
    :rookie => rookie.rule_or_guess(view, edit rng)
    :regular => regular.rule_or_guess(view, edit rng)
    :champion(hunches) => champion.rule_or_guess(view, hunches, edit rng)
  }
}

fn choose_repair(view: View, mind: Mind, edit rng: Rng) -> Word {
  cheapest = view.book.cheapest_repairs(view.password).words
  if mind is :champion(hunches) { return champion.safest_repair(cheapest, view, hunches) }
  cheapest[rng.below(cheapest.size)]
}

// The word can be said aloud, unless the house admits none that can.
pub fn choose_password(keypad: Keypad, house: House, edit rng: Rng) -> Word uses nothing {
  claim house.admits(result)

  invented = invent_password(keypad, edit rng)
  if house.admits(invented) { return invented }

  allowed = Rulebook(keypad, house).allowed
  open_shapes = shapes.filter(shape => allowed.any(word => has_shape(word, shape)))
  shape = rng.choice(open_shapes) else return allowed[rng.below(allowed.size)]
  words = allowed.filter(word => has_shape(word, shape))
  words[rng.below(words.size)]
}

pub fn invent_password(keypad: Keypad, edit rng: Rng) -> Word {
  var word = Word.empty()
  for initial in shapes[rng.below(shapes.size)].bytes {
    keys = keys_for(initial, keypad)
    word = word.followed_by(keys[rng.below(keys.size)])
  }

  word
}
