// Plants and bodies that the tests of several modules use.
import ./paint { Amounts, Milliliters }
import ./plant { Body, Plant }

pub type Color = black | blue | gray | green | red | silver | white

// The built-in models, with figures of their own to check the plant's against.
pub table Model | base: Int | clear: Int | hardener: Int {
  coupe         | 900       | 1000       | 300
  hatchback     | 800       | 700        | 250
  pickup        | 1300      | 1100       | 500
  sedan         | 1000      | 900        | 300
  suv           | 1400      | 1200       | 400
  van           | 1900      | 1300       | 450
}

pub const built_in = Plant.built_in()

pub fn built_in_body(color: Color, model: Model) -> Body {
  built_in.body(color.name, built_in.models[Int(model)])
}

pub fn ml(base: Milliliters, clear: Milliliters, hardener: Milliliters) -> Amounts {
  Amounts { base, clear, hardener }
}

pub const line_2_file = """
  # Line 2
  canister 6000 5000 2000
  purge 300 200 100
  color white
  color red-pearl
  color Red
  color black
  model sedan 1000 900 300
  model van 1900 1300 450
  needs white van 2400 0 500   # A solid color.
  change * white 600 200 100
  change black white 900 300 100
  change white white 50 0 0

  """

// The plant that's in that file.
pub const line_2 = Plant {
  capacity: ml(6000, 5000, 2000),
  purge: ml(300, 200, 100),
  colors: ["white", "red-pearl", "red", "black"],
  models: [
    plant.Model { name: "sedan", needs: ml(1000, 900, 300) },
    plant.Model { name: "van", needs: ml(1900, 1300, 450) },
  ],
  needs: Map.of_pairs([(("white", "van"), ml(2400, 0, 500))]),
  changes: Map.of_pairs([
    ((plant.Source.any_other, "white"), ml(600, 200, 100)),
    ((:color("black"), "white"), ml(900, 300, 100)),
    ((:color("white"), "white"), ml(50, 0, 0)),
  ]),
}

pub fn line_2_body(color: Str, model: Str) -> Body {
  line_2.body(
    color,
    line_2.models.first_where(one => one.name == model) else panic("no such model"),
  )
}
