import ./fixtures { Model, built_in, built_in_body }

fn red(model: Model) -> Body { built_in_body(:red, model) }

fn start(body: Body) -> Block { Block.start(built_in.capacity, built_in.purge, body) }

// Returns a block that has taken as many bodies of this model as it can.
fn filled_with(model: Model) -> Block {
  var block = start(red(model))
  while block.has_paint_for(red(model)) { block.extend(red(model)) }
  block
}

fn shortages(block: Block, model: Model) -> List<Component> {
  Component.all.filter(component => block.lacks(red(model), component))
}

test "a block starts with a full canister, less the purge and its first body" {
  block = start(red(:sedan))
  expect block.color == "red"
  expect block.remaining == Paint { base: 6700, clear: 5900, hardener: 2100 }
}

test "each body takes its needs out of the canister" {
  var block = start(red(:sedan))
  block.extend(red(:van))
  expect Component.all.map(component => block.left(component)) == [4800, 4600, 1650]
}

test "any one component can end a block" {
  expect shortages(filled_with(:van), :van) == [:base]
  expect shortages(filled_with(:coupe), :coupe) == [:clear]
  expect shortages(filled_with(:pickup), :pickup) == [:hardener]
}

test "a body may take the last drop" {
  var block = filled_with(:pickup)
  expect block.left(:hardener) == 400 and block.has_paint_for(red(:suv))
  block.extend(red(:suv))
  expect block.left(:hardener) == 0 and not block.has_paint_for(red(:hatchback))
}
