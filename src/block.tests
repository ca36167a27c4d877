import ./fixtures { Model, built_in, built_in_body, ml }

fn red(model: Model) -> Body { built_in_body(:red, model) }

fn start(body: Body) -> Block { Block.start(built_in.capacity, built_in.purge, body) }

// Returns a block that has taken as many bodies of this model as it can.
fn filled_with(model: Model) -> Block {
  var block = start(red(model))
  while block.holds(red(model).needs) { block.extend(red(model)) }
  block
}

fn shortages(block: Block, model: Model) -> List<Component> {
  Component.all.filter(component => block.lacks(red(model).needs, component))
}

test "a block starts with a full canister, less the purge and its first body" {
  block = start(red(:sedan))
  expect block.color == "red"
  expect block.remaining == Paint { base: 6700, clear: 5900, hardener: 2100 }
}

test "each body takes its needs out of the canister" {
  var block = start(red(:sedan))
  block.extend(red(:van))
  expect Component.all.map(component => block.left(component)) == [4800, 4600, 1650]
}

test "any one component can end a block" {
  expect shortages(filled_with(:van), :van) == [:base]
  expect shortages(filled_with(:coupe), :coupe) == [:clear]
  expect shortages(filled_with(:pickup), :pickup) == [:hardener]
}

test "a body may take the last drop" {
  var block = filled_with(:pickup)
  expect block.left(:hardener) == 400 and block.holds(red(:suv).needs)
  block.extend(red(:suv))
  expect block.left(:hardener) == 0 and not block.holds(red(:hatchback).needs)
}

test "losses come out of the canister, down to the last drop, and add up" {
  var block = start(red(:sedan))
  block.lose(ml(200, 0, 50))
  expect block.remaining == Paint { base: 6500, clear: 5900, hardener: 2050 }
  block.lose(ml(6500, 5900, 2050))
  expect block.remaining == Paint { base: 0, clear: 0, hardener: 0 }
  expect block.lost == ml(6700, 5900, 2100)
}
