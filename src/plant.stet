// The plant's figures: what it paints, and with how much. All amounts are whole milliliters.
import ./paint { Component }

pub type Color = black | blue | gray | green | red | silver | white

// What one body of each model needs.
pub table Model | base: Int | clear: Int | hardener: Int {
  coupe         | 900       | 1000       | 300
  hatchback     | 800       | 700        | 250
  pickup        | 1300      | 1100       | 500
  sedan         | 1000      | 900        | 300
  suv           | 1400      | 1200       | 400
  van           | 1900      | 1300       | 450
}

pub data Body { color: Color, model: Model }

// What a full canister holds.
pub table capacity(component: Component) -> Int {
  :base     => 8000
  :clear    => 7000
  :hardener => 2500
}

// What a purge takes out of a canister that has just been filled.
pub table purge(component: Component) -> Int {
  :base     => 300
  :clear    => 200
  :hardener => 100
}

pub fn Body.need(self, component: Component) -> Int {
  // Every proof about amounts goes through here, so these tie each one to the model's own figure.
  claim if component == :base { result == @model.base }
  claim if component == :clear { result == @model.clear }
  claim if component == :hardener { result == @model.hardener }

  // Every body takes some of each component, and can be painted from a fresh canister.
  claim 0 < result <= capacity(component) - purge(component)

  match component {
    :base => @model.base
    :clear => @model.clear
    :hardener => @model.hardener
  }
}
