import ./fixtures { Color, Model, built_in, built_in_body, line_2, line_2_body, ml }

fn Shift.follow_advice(edit self, color: Color, model: Model) -> Advice {
  body = built_in_body(color, model)
  advice = @advise(body)
  @paint(body, advice.action)
  advice
}

test "the advice gives its reason" {
  var shift = Shift.new(built_in)
  expect shift.follow_advice(:red, :sedan) == :first_body
  expect shift.follow_advice(:blue, :van) == :other_color
  for _ in 0..3 { expect shift.follow_advice(:blue, :van) == :fits }
  expect shift.follow_advice(:blue, :van) == :short_of_paint
  expect shift.blocks.map(block => block.bodies.size) == [1, 4, 1]
}

test "a color that comes back starts another block" {
  var shift = Shift.new(built_in)
  for color in [Color.red, :blue, :red] { expect shift.follow_advice(color, :suv).action == :new }
  expect shift.purges() == 3
}

test "extending is only allowed when it's advised" {
  var shift = Shift.new(built_in)
  red_van = built_in_body(:red, :van)
  expect not shift.allows(red_van, :extend)
  shift.paint(red_van, :new)
  expect shift.allows(red_van, :extend) and shift.allows(red_van, :new)
  expect not shift.allows(built_in_body(:blue, :van), :extend)
  for _ in 0..3 { shift.paint(red_van, :extend) }
  expect not shift.allows(red_van, :extend)
}

// Two colors make long blocks likely.
data Arrival { is_red: Bool, model: Model, wants_new_block: Bool }

test "the totals are the bodies' needs plus the purges" (arrivals: List<Arrival>) {
  var shift = Shift.new(built_in), purges = 0
  for arrival in arrivals {
    body = built_in_body(if arrival.is_red { :red } else { :blue }, arrival.model)
    action = if arrival.wants_new_block { Action.new } else { shift.advise(body).action }
    shift.paint(body, action)
    if action == :new { purges += 1 }
  }

  expect shift.body_count() == arrivals.size and shift.purges() == purges
  expect shift.used(:base) == arrivals.sum(arrival => arrival.model.base) + 300 * purges
  expect shift.used(:clear) == arrivals.sum(arrival => arrival.model.clear) + 200 * purges
  expect shift.used(:hardener) == arrivals.sum(arrival => arrival.model.hardener) + 100 * purges
}

test "each block takes the purge for its change of color, and the totals follow" {
  var shift = Shift.new(line_2)
  for color in ["white", "black", "white", "white", "red", "white"] {
    shift.paint(line_2_body(color, "van"), :new)
  }

  expect shift.blocks.map(block => block.purge.base) == [300, 300, 900, 50, 300, 600]
  expect shift.purged(:base) == 2450 and shift.used(:base) == 2450 + 4 * 2400 + 2 * 1900
  expect shift.purged(:clear) == 1100 and shift.used(:clear) == 1100 + 2 * 1300
}

test "a purge of nothing still counts" {
  var shift = Shift.new(Plant { ..line_2, purge: ml(0, 0, 0) })
  shift.paint(line_2_body("red", "van"), :new)
  expect shift.purges() == 1 and shift.purged(:base) == 0
}

test "a loss needs an open block that holds all of it" {
  var shift = Shift.new(built_in)
  expect not shift.can_lose(ml(0, 0, 0))
  shift.paint(built_in_body(:red, :sedan), :new)
  expect shift.can_lose(ml(0, 0, 0)) and shift.can_lose(ml(6700, 5900, 2100))
  expect not shift.can_lose(each(ml(6701, 0, 0), ml(0, 5901, 0), ml(0, 0, 2101)))
}

test "the advice goes by what a loss has left, and the next block starts full" {
  var shift = Shift.new(built_in)
  expect shift.follow_advice(:red, :van) == :first_body
  shift.lose(ml(0, 4300, 0))
  expect shift.advise(built_in_body(:red, :sedan)) == :fits
  expect shift.follow_advice(:red, :van) == :short_of_paint
  expect shift.blocks.map(block => block.left(:clear)) == [1200, 5500]
}

test "losses are totaled over the blocks, and aren't paint used" {
  var shift = Shift.new(built_in)
  shift.paint(built_in_body(:red, :sedan), :new)
  shift.lose(ml(200, 20, 2))
  shift.paint(built_in_body(:blue, :van), :new)
  shift.lose(ml(50, 0, 0))
  expect Component.all.map(component => shift.lost(component)) == [250, 20, 2]
  expect Component.all.map(component => shift.used(component)) == [3500, 2600, 950]
}
