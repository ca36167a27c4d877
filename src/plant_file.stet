// Reads a plant file's lines into a plant, or says what's wrong with them.
import ./paint { Amounts }
import ./plant { Misfit, Model, Needs, Plant, Source }
import ./plant_line { Entry, Fault }

pub const max_bytes = 1_000_000
const max_colors = 60
const max_models = 30

// A reason for each bad line, in order, or else one reason for the whole file.
pub data Refusal { reasons: List<Text> }

fn refusal(reason: Str) -> Refusal { Refusal { reasons: [reason] } }

// What the good lines have set so far.
type Draft {
  capacity: Amounts? = none,
  purge: Amounts? = none,
  colors: List<Text> = [],
  models: List<Model> = [],
  needs: Map<(Text, Text), Needs> = Map(),
  changes: Map<(Source, Text), Amounts> = Map(),
}

fn repeated(what: Str) -> Fault { Fault { reason: "an earlier line has already set {what}." } }

fn Draft.has_model(self, name: Str) -> Bool { @models.any(model => model.name == name) }

fn Draft.check_color(self, name: Str) {
  if not @colors.has(name) {
    fail Fault { reason: "no good line defines the color {name}." }
  }
}

fn Draft.add(edit self, entry: Entry) {
  // A bad line sets nothing.
  claim if fails { identical(self, old self) }

  match entry {
    :canister(amounts) => {
      if @capacity is not none { fail repeated("the canister") }
      @capacity = amounts
    }
    :purge(amounts) => {
      if @purge is not none { fail repeated("the ordinary purge") }
      @purge = amounts
    }
    :color(name) => {
      if @colors.has(name) { fail repeated("the color {name}") }
      if @colors.size >= max_colors {
        fail Fault { reason: "a plant has at most {max_colors} colors." }
      }

      @colors.push(name)
    }
    :model(model) => {
      if @has_model(model.name) { fail repeated("the model {model.name}") }
      if @models.size >= max_models {
        fail Fault { reason: "a plant has at most {max_models} models." }
      }

      @models.push(model)
    }
    :needs(color, model, needs) => {
      @check_color(color)
      if not @has_model(model) {
        fail Fault { reason: "no good line defines the model {model}." }
      }

      if @needs.has((color, model)) { fail repeated("what the {color} {model} needs") }
      @needs[(color, model)] = needs
    }
    :change(from, to, purge) => {
      if from is :color(name) { @check_color(name) }
      @check_color(to)
      if @changes.has((from, to)) { fail repeated("the change from {from.label()} to {to}") }
      @changes[(from, to)] = purge
    }
  }
}

fn read_lines(lines: [Str]) -> Draft {
  var draft = Draft {}, postponed = List<(Size, Entry)>(), faults = List<(Size, Fault)>()
  for index, line in lines {
    {
      entry = plant_line.parse(line) else continue

      // These may name a color or a model that a later line defines.
      if entry is :needs(_, _, _) | :change(_, _, _) {
        postponed.push((index, entry))
      } else {
        draft.add(entry)
      }
    } catch fault {
      faults.push((index, fault))
    }
  }

  for (index, entry) in postponed {
    draft.add(entry) catch fault { faults.push((index, fault)) }
  }

  if faults.is_empty() { return draft }
  faults.sort_by(((index, _)) => index)
  fail Refusal { reasons: faults.map(((index, fault)) => "line {index + 1}: {fault.reason}") }
}

fn Draft.finish(self) -> Plant {
  capacity = @capacity else fail refusal("there is no canister line.")
  purge = @purge else fail refusal("there is no purge line.")
  if @colors.is_empty() { fail refusal("there is no color line.") }
  if @models.is_empty() { fail refusal("there is no model line.") }
  Plant { capacity, purge, colors: @colors, models: @models, needs: @needs, changes: @changes }
}

fn misfit_reason(capacity: Amounts, misfit: Misfit) -> Text {
  Misfit { body, purge, component } = misfit
  "the {body.color} {body.model} needs {body.needs.amount(component)} mL of {component.label} "
    + "after a purge of {purge.amount(component)} mL, "
    + "but a full canister holds {capacity.amount(component)} mL."
}

pub fn parse(contents: [u8]) -> Plant {
  // A plant that's accepted can paint each of its bodies in a new block, whatever came before.
  claim if succeeds { result.can_paint_every_body() }

  // Only a comment can hold anything but ASCII, so its encoding doesn't matter.
  parsed = read_lines(contents.utf8_lossy().lines()).finish()
  if parsed.find_misfit() is some(misfit) { fail refusal(misfit_reason(parsed.capacity, misfit)) }
  parsed
}
