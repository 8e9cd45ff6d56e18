// Your Password Must Contain: a word duel against the computer.
import ./word

fn main() {
  Console.print("Your password must contain at most {word.max_length} keys.")
}
