// Reads a rule that the player has typed.
import ./form { Form }
import ./key { Kind, Scale }
import ./keypad { Keypad }
import ./rule { Demand, Quota, Rule, all_demands }
import ./wording { footnote, sentence }

pub type NotARule = unknown | bad_operands(form: Form, is_ban: Bool)

// Reads a rule's shorthand or its sentence, from a line in lower case with one space between its
// words. Either may be in quotation marks, and a sentence may be followed by its own footnote.
pub fn parse_rule(line: Str, keypad: Keypad) -> Rule {
  if read_sentence(line, keypad) is some(rule) { return rule }
  quoted = inside_quotes(line) else return parse_shorthand(line, keypad)

  // Quotation marks are only taken so that a printed rule can be typed back. A mistake in them may
  // as well be a decree's sentence as a shorthand, so it gets no advice on a shorthand's operands.
  parse_shorthand(quoted, keypad) catch _ { fail NotARule.unknown }
}

fn read_sentence(line: Str, keypad: Keypad) -> Rule? {
  (before_note, note) = line.cut('(')
  statement = inside_quotes(before_note.trim_end()) else before_note.trim_end()
  rule = try find_by_sentence(without_preamble(statement).trim_suffix("."), keypad)
  if note is none or note == "{try footnote(rule, keypad)})" { rule } else { none }
}

fn inside_quotes(text: Str) -> Str? { (try text.strip_prefix(`"`)).strip_suffix(`"`)?.trim() }

fn parse_shorthand(text: Str, keypad: Keypad) -> Rule {
  phrase = without_preamble(text).words().list()
  is_ban = phrase is ["not", ..]
  rest = if is_ban { phrase[1..] } else { phrase }
  [name, ..] = rest else fail NotARule.unknown
  form = Form.from_name(name) else fail NotARule.unknown
  demand = parse_demand(form, rest[1..], keypad) else fail NotARule.bad_operands(form, is_ban)
  Rule { demand, is_ban }
}

fn without_preamble(text: Str) -> Str {
  for preamble in ["your password must ", "must ", "rule "] {
    if text.strip_prefix(preamble) is some(rest) { return rest }
  }

  text
}

fn find_by_sentence(text: Str, keypad: Keypad) -> Rule? {
  // all_demands has each pair of touching keys once, but a player may name them either way round.
  demands = all_demands(keypad)
  mirrored =
    demands.filter_map(demand => if demand is :touch(a, b) { Demand.touch(b, a) } else { none })
  for demand in demands + mirrored {
    for is_ban in [false, true] {
      rule = Rule { demand, is_ban }
      if sentence(rule).equals_no_case_ascii(text) { return rule }
    }
  }

  none
}

fn parse_demand(form: Form, operands: [Str], keypad: Keypad) -> Demand? {
  match (form, operands) {
    (:contain, [key]) => :contain(try parse_key(key, keypad))
    (:contain, ["a", kind]) => :at_least(1, try parse_kind(kind))
    (:start, [kind]) => :start(try parse_kind(kind))
    (:end, [kind]) => :end(try parse_kind(kind))
    (:length, [number]) => :length(try number.to_int())
    (:least, [number, kind]) => :at_least(try Quota.of(try number.to_int()), try parse_kind(kind))
    (:order, [a, b]) => :order(try parse_key(a, keypad), try parse_key(b, keypad))
    (:touch, [a, b]) => :touch(try parse_key(a, keypad), try parse_key(b, keypad))
    (:repeat, []) => :repeat
    (:stutter, []) => :stutter
    (:prime, []) => :prime
    (:alphabetical, []) => :alphabetical
    (:chant, []) => :chant
    (:sandwich, []) => :sandwich
    (:lonely, []) => :lonely
    (:ouroboros, []) => :ouroboros
    (:palindrome, []) => :palindrome
    (_, [number]) => :total(try Scale.from_name(form.name), try number.to_int())
    else => none
  }
}

fn parse_key(text: Str, keypad: Keypad) -> u8? {
  if text.bytes is [key] and keypad.keys.has(key) { key } else { none }
}

fn parse_kind(text: Str) -> Kind? { Kind.from_name(text.trim_suffix("s")) }
