// A plant's figures: what it paints, and with how much.
import ./paint { Amounts, Component }

// Every body takes some base coat.
pub type Needs = Amounts where it.base > 0

pub data Model { name: Text, needs: Needs }

pub data Body { color: Text, model: Text, needs: Needs }

// The color that a change of color comes from.
pub type Source = color(Text) | any_other

pub fn Source.label(self) -> Text {
  match self {
    :color(name) => name
    :any_other => "any other"
  }
}

pub data Plant {
  capacity: Amounts,  // What a full canister holds.
  purge: Amounts,     // What the ordinary purge takes out of a canister that has just been filled.
  colors: List<Text>,
  models: List<Model>,
  needs: Map<(Text, Text), Needs> = Map(),  // By color and model, in place of the model's own.
  changes: Map<(Source, Text), Amounts> = Map(),  // By the two colors, in place of `purge`.
} where not colors.is_empty() and not models.is_empty()

// These figures are made up.
pub fn Plant.built_in() -> Plant {
  claim result.can_paint_every_body()

  Plant {
    capacity: Amounts { base: 8000, clear: 7000, hardener: 2500 },
    purge: Amounts { base: 300, clear: 200, hardener: 100 },
    colors: ["black", "blue", "gray", "green", "red", "silver", "white"],
    models: [
      Model { name: "coupe", needs: Amounts { base: 900, clear: 1000, hardener: 300 } },
      Model { name: "hatchback", needs: Amounts { base: 800, clear: 700, hardener: 250 } },
      Model { name: "pickup", needs: Amounts { base: 1300, clear: 1100, hardener: 500 } },
      Model { name: "sedan", needs: Amounts { base: 1000, clear: 900, hardener: 300 } },
      Model { name: "suv", needs: Amounts { base: 1400, clear: 1200, hardener: 400 } },
      Model { name: "van", needs: Amounts { base: 1900, clear: 1300, hardener: 450 } },
    ],
  }
}

pub fn Plant.model_names(self) -> List<Text> { @models.map(model => model.name) }

// Returns a color and a model for messages to give as their example.
pub fn Plant.example(self) -> Text {
  if @colors.has("red") and @model_names().has("sedan") { return "red sedan" }
  "{@colors[0]} {@models[0].name}"
}

pub fn Plant.body(self, color: Str, model: Model) -> Body {
  claim result.color == color and result.model == model.name
  claim result.needs == (@needs.get((color, model.name)) else model.needs)

  Body { color, model: model.name, needs: @needs.get((color, model.name)) else model.needs }
}

// True if this is one of the plant's bodies, with the plant's figures for it.
pub spec fn Plant.makes(self, body: Body) -> Bool {
  @colors.has(body.color) and any model in @models { body == @body(body.color, model) }
}

// Returns the purge that begins a block of the color `to`. `from` is the color of the block before
// it, and is none for a shift's first.
pub fn Plant.purge_between(self, from: Str?, to: Str) -> Amounts {
  claim result
    == if from is some(open) {
      @changes.get((:color(open), to))
        else (if open == to { @purge } else { @changes.get((:any_other, to)) else @purge })
    } else {
      @purge
    }

  open = from else return @purge
  if @changes.get((:color(open), to)) is some(named) { return named }
  if open != to and @changes.get((:any_other, to)) is some(general) { return general }
  @purge
}

// True if the purge leaves enough of a full canister for the body.
pub spec fn fits(capacity: Amounts, purge: Amounts, body: Body) -> Bool {
  purge.base + body.needs.base <= capacity.base
    and purge.clear + body.needs.clear <= capacity.clear
    and purge.hardener + body.needs.hardener <= capacity.hardener
}

// True if a new block can be started for this body, first in a shift or after any color.
pub spec fn Plant.can_paint(self, body: Body) -> Bool {
  fits(@capacity, @purge, body)
    and every from in @colors { fits(@capacity, @purge_between(from, body.color), body) }
}

pub spec fn Plant.can_paint_every_body(self) -> Bool {
  every color in @colors {
    every model in @models { @can_paint(@body(color, model)) }
  }
}

// A body that's short of this component after this purge.
pub data Misfit { body: Body, purge: Amounts, component: Component }

fn Plant.misfit_after(self, purge: Amounts, body: Body) -> Misfit? {
  claim (result is none) == fits(@capacity, purge, body)

  component = try Component.all.first_where(component => {
    purge.amount(component) + body.needs.amount(component) > @capacity.amount(component)
  })

  Misfit { body, purge, component }
}

fn Plant.misfit_of(self, body: Body) -> Misfit? {
  claim (result is none) == @can_paint(body)

  if @misfit_after(@purge, body) is some(misfit) { return misfit }
  for from in @colors {
    if @misfit_after(@purge_between(from, body.color), body) is some(misfit) { return misfit }
  }

  none
}

// Returns the first body that wouldn't fit a full canister after some purge that can precede it.
pub fn Plant.find_misfit(self) -> Misfit? {
  claim (result is none) == @can_paint_every_body()

  for color in @colors {
    for model in @models {
      if @misfit_of(@body(color, model)) is some(misfit) { return misfit }
    }
  }

  none
}
