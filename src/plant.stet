// A plant's figures: what it paints, and with how much.
import ./paint { Amounts }

// Every body takes some base coat.
pub type Needs = Amounts where it.base > 0

pub data Model { name: Text, needs: Needs }

pub data Body { color: Text, model: Text, needs: Needs }

// The color that a change of color comes from.
pub type Source = color(Text) | any_other

pub data Plant {
  capacity: Amounts,  // What a full canister holds.
  purge: Amounts,     // What the ordinary purge takes out of a canister that has just been filled.
  colors: List<Text>,
  models: List<Model>,
  needs: Map<(Text, Text), Needs> = Map(),  // By color and model, in place of the model's own.
  changes: Map<(Source, Text), Amounts> = Map(),  // By the two colors, in place of `purge`.
} where not colors.is_empty() and not models.is_empty()

// These figures are made up.
pub fn Plant.built_in() -> Plant {
  Plant {
    capacity: Amounts { base: 8000, clear: 7000, hardener: 2500 },
    purge: Amounts { base: 300, clear: 200, hardener: 100 },
    colors: ["black", "blue", "gray", "green", "red", "silver", "white"],
    models: [
      Model { name: "coupe", needs: Amounts { base: 900, clear: 1000, hardener: 300 } },
      Model { name: "hatchback", needs: Amounts { base: 800, clear: 700, hardener: 250 } },
      Model { name: "pickup", needs: Amounts { base: 1300, clear: 1100, hardener: 500 } },
      Model { name: "sedan", needs: Amounts { base: 1000, clear: 900, hardener: 300 } },
      Model { name: "suv", needs: Amounts { base: 1400, clear: 1200, hardener: 400 } },
      Model { name: "van", needs: Amounts { base: 1900, clear: 1300, hardener: 450 } },
    ],
  }
}

pub fn Plant.model_names(self) -> List<Text> { @models.map(model => model.name) }

pub fn Plant.body(self, color: Str, model: Model) -> Body {
  claim result.color == color and result.model == model.name
  claim result.needs == (@needs.get((color, model.name)) else model.needs)

  Body { color, model: model.name, needs: @needs.get((color, model.name)) else model.needs }
}

// True if this is one of the plant's bodies, with the plant's figures for it.
pub spec fn Plant.makes(self, body: Body) -> Bool {
  @colors.has(body.color) and any model in @models { body == @body(body.color, model) }
}

// Returns the purge that begins a block of the color `to`. `from` is the color of the block before
// it, and is none for a shift's first.
pub fn Plant.purge_between(self, from: Str?, to: Str) -> Amounts {
  claim result
    == if from is some(open) {
      @changes.get((:color(open), to))
        else (if open == to { @purge } else { @changes.get((:any_other, to)) else @purge })
    } else {
      @purge
    }

  open = from else return @purge
  if @changes.get((:color(open), to)) is some(named) { return named }
  if open != to and @changes.get((:any_other, to)) is some(general) { return general }
  @purge
}
