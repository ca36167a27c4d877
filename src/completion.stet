// What Tab completes, and what is suggested as the operator types.
import extra/term_ui { Completions }
import ./commands { Keyword }
import ./plant { Plant }

const spaces = ascii_set(" \t\n")

// Completes a color or a keyword, and after a color, a model.
pub fn complete_command(before_cursor: Str, plant: Plant) -> Completions {
  typed = before_cursor.lower_ascii()
  word_start = term_ui.completions(typed, spaces, []).start
  names = match typed[..word_start].words().count() {
    // The space after a color leaves the cursor ready for the model.
    0 => plant.colors.map(color => "{color} ") + Keyword.all.map(keyword => "{keyword.name}")
    1 => plant.model_names()
    else => []
  }

  term_ui.completions(typed, spaces, names)
}

pub fn complete_choice(before_cursor: Str) -> Completions {
  term_ui.completions(before_cursor.lower_ascii(), spaces, ["extend", "new", "cancel"])
}

// Returns each way to cut a name short that can't mean another.
fn short_forms(names: [Text]) -> List<Text> {
  names
    .flat_map(name => List.filled_by(name.size, size => "{name.first_bytes(size)}"))
    .filter(short => names.count(name => name.starts_with(short)) == 1)
}

fn capitalized(text: Str) -> Text {
  initial = text.first_bytes(1)
  initial.upper_ascii() + text.trim_prefix(initial)
}

fn in_each_case(texts: [Text]) -> List<Text> {
  texts + texts.map(text => capitalized(text)) + texts.map(text => text.upper_ascii())
}

fn body_lines(colors: [Text], models: [Text]) -> List<Text> {
  colors.flat_map(color => models.map(model => "{color} {model}"))
}

// Returns every body's line, in each of its usual spellings. The line editor suggests the newest
// entry of its history that starts with exactly what's typed. So with these as its history, any
// color and model is completed as it's typed, and the plainest spelling is offered first.
pub fn body_suggestions(plant: Plant) -> List<Text> {
  colors = plant.colors + short_forms(plant.colors)
  models = plant.model_names()
  mixed_cases = body_lines(in_each_case(colors), in_each_case(models))
  Set.of(in_each_case(body_lines(colors, models)) + mixed_cases).keys().reversed()
}
