// What Tab completes, and what is suggested as the operator types.
import extra/term_ui { Completions }
import ./commands { Keyword, begins_a_name, choice_words, loss_word }
import ./plant { Plant }

const spaces = ascii_set(" \t\n")

// Returns the colors and the commands, which go last unless the colors are in alphabetical order.
fn first_words(colors: [Text]) -> List<Text> {
  // The space after a color leaves the cursor ready for the model, and likewise for an amount.
  var words = colors.map(color => "{color} ") + Keyword.all.map(keyword => "{keyword.name}")
  words.push_unique("{loss_word} ")  // It may also be a color.
  if colors.is_sorted() { words.sorted() } else { words }
}

// Completes a color or a command, and after a color, a model.
pub fn complete_command(before_cursor: Str, plant: Plant) -> Completions {
  typed = before_cursor.lower_ascii()
  start = term_ui.completions(typed, spaces, []).start
  names = match typed[..start].words().list() {
    [] => first_words(plant.colors)
    [first] if first != loss_word or begins_a_name(first, plant.colors) => plant.model_names()
    else => []
  }

  // term_ui.completions would sort these, and so lose the plant's order.
  matches = names.filter(name => name.starts_with(typed[start..]))

  // A whole name wins over a longer one that begins with it.
  whole = matches.filter(name => name.trim_end() == typed[start..])
  Completions { start, candidates: if whole.is_empty() { matches } else { whole } }
}

pub fn complete_choice(before_cursor: Str) -> Completions {
  term_ui.completions(before_cursor.lower_ascii(), spaces, choice_words)
}

// Returns each way to cut a name short that can't mean another.
fn short_forms(names: [Text]) -> List<Text> {
  names
    .flat_map(name => List.filled_by(name.size, size => "{name.first_bytes(size)}"))
    .filter(short => not short.is_empty() and names.count(name => name.starts_with(short)) == 1)
}

// Keeps the names in order, except that each comes before any longer one that begins with it.
fn whole_names_first(names: [Text]) -> List<Text> {
  Set.of(names.flat_map(name => names.filter(start => name.starts_with(start)).sorted())).keys()
}

// The editor passes over an entry that has been typed in full, and would suggest a longer model.
// So a model that begins another ends with a space, which is then all that's suggested.
fn model_endings(names: [Text]) -> List<Text> {
  names.map(name => if names.count(other => other.starts_with(name)) > 1 {
    "{name} "
  } else {
    name
  })
}

fn capitalized(text: Str) -> Text {
  initial = text.first_bytes(1)
  initial.upper_ascii() + text.trim_prefix(initial)
}

fn in_each_case(texts: [Text]) -> List<Text> {
  texts + texts.map(text => capitalized(text)) + texts.map(text => text.upper_ascii())
}

fn body_lines(colors: [Text], models: [Text]) -> List<Text> {
  colors.flat_map(color => models.map(model => "{color} {model}"))
}

// Returns every body's line, in each of its usual spellings. The line editor suggests the newest
// entry of its history that starts with exactly what's typed. So with these as its history, any
// color and model is completed as it's typed, and the plainest spelling is offered first.
pub fn body_suggestions(plant: Plant) -> List<Text> {
  colors = whole_names_first(plant.colors) + short_forms(plant.colors)
  models = model_endings(whole_names_first(plant.model_names()))
  mixed_cases = body_lines(in_each_case(colors), in_each_case(models))
  Set.of(in_each_case(body_lines(colors, models)) + mixed_cases).keys().reversed()
}
