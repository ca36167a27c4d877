// Reads one line of a plant file, by the rules that don't depend on the other lines.
import ./commands { Keyword }
import ./paint { Amounts, max_milliliters }
import ./plant { Model, Needs, Source }

const max_name_size = 20
const separators = ascii_set(" \t")

pub type Entry =
  | canister(Amounts)
  | purge(Amounts)
  | color(Text)
  | model(Model)
  | needs(color: Text, model: Text, Needs)
  | change(Source, to: Text, Amounts)

// Why a line is bad. It never quotes a word that isn't a name, as that could be anything.
pub data Fault { reason: Text }

table Kind | operands: Str {
  canister | "B C H"
  purge    | "B C H"
  color    | "NAME"
  model    | "NAME B C H"
  needs    | "COLOR MODEL B C H"
  change   | "FROM TO B C H"
}

fn parse_name(word: Str) -> Text {
  if word.size > max_name_size or not word.bytes.all(c => c is 'a'..='z' | '0'..='9' | '-') {
    fail Fault { reason: "a name has 1 to {max_name_size} ASCII letters, digits or hyphens." }
  }

  word
}

fn parse_color(word: Str) -> Text {
  if Keyword.from_name(word) is some(keyword) {
    fail Fault { reason: "a color can't be named {keyword.name}, which is a command." }
  }

  parse_name(word)
}

fn parse_source(word: Str) -> Source {
  if word == "*" { :any_other } else { :color(parse_color(word)) }
}

fn parse_target(word: Str) -> Text {
  if word == "*" {
    fail Fault { reason: "only FROM may be *, and TO has to be a color." }
  }

  parse_color(word)
}

fn parse_amounts(base: Str, clear: Str, hardener: Str) -> Amounts {
  Amounts.parse(base, clear, hardener)
    else fail Fault { reason: "an amount is a whole number of mL from 0 to {max_milliliters}." }
}

fn parse_needs(base: Str, clear: Str, hardener: Str) -> Needs {
  Needs.of(parse_amounts(base, clear, hardener))
    else fail Fault { reason: "a body needs at least 1 mL of base coat." }
}

// Returns none for a line that's blank, or only a comment.
pub fn parse(line: Str) -> Entry? {
  (before_comment, _) = line.cut('#')
  text = before_comment.lower_ascii()
  words = text.split_in(separators).filter(word => not word.is_empty())
  kind = Kind.from_name(try words.first())
    else fail Fault { reason: "a line begins with canister, purge, color, model, needs or change." }

  match (kind, words[1..]) {
    (:canister, [b, c, h]) => :canister(parse_amounts(b, c, h))
    (:purge, [b, c, h]) => :purge(parse_amounts(b, c, h))
    (:color, [name]) => :color(parse_color(name))
    (:model, [name, b, c, h]) =>
      :model(Model { name: parse_name(name), needs: parse_needs(b, c, h) })
    (:needs, [color, model, b, c, h]) =>
      :needs(parse_color(color), parse_name(model), parse_needs(b, c, h))
    (:change, [from, to, b, c, h]) =>
      :change(parse_source(from), parse_target(to), parse_amounts(b, c, h))
    else => fail Fault { reason: "expected {kind.name} {kind.operands}." }
  }
}
