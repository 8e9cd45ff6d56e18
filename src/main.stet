// Your Password Must Contain: a word duel against the computer.
import ./keypad { Keypad }

fn main() {
  Console.print("The door takes {Keypad("aoubglz478").passwords().size} passwords.")
}
