// Your Password Must Contain: a word duel against the computer.
import ./wording { Form }

fn main() {
  for form in Form.all {
    Console.print("{form.syntax()}: your password must {form.summary}")
  }
}
