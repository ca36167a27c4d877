// What the operator types. Case doesn't matter, and a color, a model or a choice may be cut short
// as long as only one name begins that way.
import ./paint { Amounts }
import ./plant { Body, Plant }
import ./shift { Action }

// These have to be typed in full, so that a slip of the finger can't end the shift.
pub type Keyword = summary | help | end

// This is typed in full too. It isn't a Keyword, since a color may have the same name.
pub const loss_word = "lost"

// A line at the prompt for the next body.
pub type Command = arrival(Body) | loss(Amounts) | keyword(Keyword) | blank

// A line at the prompt that follows the advice.
pub type Choice = paint(Action) | cancel

const choices: List<Choice> = [:paint(:extend), :paint(:new), :cancel]

fn Choice.word(self) -> Str {
  match self {
    :paint(action) => action.name
    :cancel => "cancel"
  }
}

pub const choice_words: List<Text> = choices.map(choice => "{choice.word()}")

// The choices as a sentence lists them, with "or" before the last.
pub const choice_list =
  "{choice_words[..choices.size - 1].join(", ")} or {choice_words[choices.size - 1]}"

// A line that can't be understood.
pub type Mistake { pub message: Text }

// Returns the position of the name that `word` is, or is short for.
fn find_name(word: Str, names: [Text], noun: Str) -> Size {
  if names.find_where(name => name == word) is some(exact) { return exact }

  matches = names.filter(name => name.starts_with(word))
  if matches.size > 1 {
    fail Mistake { message: "Which {noun}: {matches.join(" or ")}?" }
  }

  names.find_where(name => name.starts_with(word))
    else fail Mistake { message: "Unknown {noun}. The {noun}s are {names.join(", ")}." }
}

// True if some name is `word`, or begins with it.
pub fn begins_a_name(word: Str, names: [Text]) -> Bool { names.any(name => name.starts_with(word)) }

// A color may be named lost, or be cut short to that, and a body's line then wins.
fn is_loss_entry(words: [Str], plant: Plant) -> Bool {
  if words.first() != loss_word { return false }

  [color, model] = words else return true
  not (begins_a_name(color, plant.colors) and begins_a_name(model, plant.model_names()))
}

fn parse_loss(words: [Str]) -> Amounts? {
  [_, base, clear, hardener] = words else return none
  Amounts.parse(base, clear, hardener)
}

pub fn parse_command(line: Str, plant: Plant) -> Command {
  claim if succeeds and result is :arrival(body) { plant.makes(body) }

  // A loss has four words, so it's never a body's line, and its amounts are the ones typed.
  claim if succeeds and result is :loss(loss) {
    line.trim().lower_ascii().words().list() is [first, base, clear, hardener]
      and first == "lost"
      and base.parse_digits(10) == loss.base
      and clear.parse_digits(10) == loss.clear
      and hardener.parse_digits(10) == loss.hardener
  }

  typed = line.trim().lower_ascii()
  if typed.is_empty() { return :blank }
  if Keyword.from_name(typed) is some(keyword) { return :keyword(keyword) }

  words = typed.words().list()
  if is_loss_entry(words, plant) {
    loss = parse_loss(words)
      else fail Mistake { message: "Type lost and three amounts in mL, such as lost 200 0 50." }
    return :loss(loss)
  }

  [color, model] = words else fail Mistake {
    message: "Type a color and a model, such as {plant.example()}, or type help.",
  }

  :arrival(
    plant.body(
      plant.colors[find_name(color, plant.colors, "color")],
      plant.models[find_name(model, plant.model_names(), "model")],
    )
  )
}

// A blank line accepts the advice.
pub fn parse_choice(line: Str, advised: Action) -> Choice {
  // Any other choice has to be named, by its whole name or the start of it.
  spec word = line.trim().lower_ascii()
  claim if word.is_empty() { succeeds and result == :paint(advised) }
  claim if succeeds and not word.is_empty() {
    match result {
      :paint(action) => action.name.starts_with(word)
      :cancel => "cancel".starts_with(word)
    }
  }

  typed = line.trim().lower_ascii()
  if typed.is_empty() { return :paint(advised) }
  choices.first_where(choice => choice.word().starts_with(typed))
    else fail Mistake { message: "This body is still waiting. Type {choice_list}." }
}
