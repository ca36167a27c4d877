// A plain model of a plant with the built-in names. It shares no code with the console.
import ./fixtures { Color, Model }

// Each figure is kept under the words that its line in a plant file begins with.
pub data PlainPlant { figures: Map<Text, [Int; 3]> }

pub fn PlainPlant.new() -> PlainPlant {
  var figures = Map<Text, [Int; 3]>()
  figures["canister"] = [8000, 7000, 2500]
  figures["purge"] = [300, 200, 100]
  for model in Model.all {
    figures["model {model.name}"] = [model.base, model.clear, model.hardener]
  }

  PlainPlant { figures }
}

pub fn PlainPlant.file(self) -> Text {
  var file = ""
  for words, amounts in @figures { file += "{words} {amounts[0]} {amounts[1]} {amounts[2]}\n" }
  for color in Color.all { file += "color {color.name}\n" }
  file
}

// Returns the first of these figures that exists.
fn PlainPlant.first_of(self, candidates: [Text]) -> [Int; 3] {
  candidates.filter_map(words => @figures.get(words))[0]
}

pub fn PlainPlant.canister(self) -> [Int; 3] { @first_of(["canister"]) }

pub fn PlainPlant.needs(self, color: Str, model: Model) -> [Int; 3] {
  @first_of(["needs {color} {model.name}", "model {model.name}"])
}

pub fn PlainPlant.purge(self, open_color: Str?, color: Str) -> [Int; 3] {
  match open_color {
    none => @first_of(["purge"])
    some(open) if open == color => @first_of(["change {open} {color}", "purge"])
    some(open) => @first_of(["change {open} {color}", "change * {color}", "purge"])
  }
}

// True if some body wouldn't fit a full canister after some purge that can precede it.
pub fn PlainPlant.is_unworkable(self) -> Bool {
  for color in Color.all {
    purges = Color.all.map(open => @purge(open.name, color.name)) + [@purge(none, color.name)]
    for model in Model.all {
      needs = @needs(color.name, model)
      for i in 0..3 {
        if purges.any(purge => purge[i] + needs[i] > @canister()[i]) { return true }
      }
    }
  }

  false
}
