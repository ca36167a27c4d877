// Plants and bodies that the tests of several modules use.
import ./plant { Body, Plant }

pub type Color = black | blue | gray | green | red | silver | white

// The built-in models, with figures of their own to check the plant's against.
pub table Model | base: Int | clear: Int | hardener: Int {
  coupe         | 900       | 1000       | 300
  hatchback     | 800       | 700        | 250
  pickup        | 1300      | 1100       | 500
  sedan         | 1000      | 900        | 300
  suv           | 1400      | 1200       | 400
  van           | 1900      | 1300       | 450
}

pub const built_in = Plant.built_in()

pub fn built_in_body(color: Color, model: Model) -> Body {
  built_in.body(color.name, built_in.models[Int(model)])
}
