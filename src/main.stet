// Your Password Must Contain: a word duel against the computer.
import ./keypad { Keypad }
import ./rule

fn main() {
  Console.print("The door knows {rule.all_demands(Keypad("aoubglz478")).size} demands.")
}
