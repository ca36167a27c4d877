// What Tab completes, and what is suggested as the operator types.
import extra/term_ui { Completions }
import ./commands { Keyword, color_names, model_names }

const spaces = ascii_set(" \t\n")

// Completes a color or a keyword, and after a color, a model.
pub fn complete_command(before_cursor: Str) -> Completions {
  typed = before_cursor.lower_ascii()
  word_start = term_ui.completions(typed, spaces, []).start
  names = match typed[..word_start].words().count() {
    // The space after a color leaves the cursor ready for the model.
    0 => color_names().map(color => "{color} ") + Keyword.all.map(keyword => "{keyword.name}")
    1 => model_names()
    else => []
  }

  term_ui.completions(typed, spaces, names)
}

pub fn complete_choice(before_cursor: Str) -> Completions {
  term_ui.completions(before_cursor.lower_ascii(), spaces, ["extend", "new", "cancel"])
}

// Returns every body's line. The line editor suggests from its history, newest first, so with
// these as its history, any color and model is completed as it's typed.
pub fn body_suggestions() -> List<Text> {
  color_names().flat_map(color => model_names().map(model => "{color} {model}")).reversed()
}
