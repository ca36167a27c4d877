// A shift: the blocks painted so far, the advice for the next body, and the totals.
import ./block { Block }
import ./paint { Amounts, Component }
import ./plant { Body, Plant }

// What is done with a body: it extends the open block, or starts a new one.
pub type Action = extend | new

// What should be done with a body, named by its reason.
pub table Advice | action: Action {
  fits           | :extend
  first_body     | :new
  other_color    | :new
  short_of_paint | :new
}

// The last block is the open one.
pub type Shift { pub readonly plant: Plant, pub readonly blocks: List<Block> = [] }
  // Whatever has been painted, a new block can be started for any of the plant's bodies.
  claim @plant.can_paint_every_body()
  claim every block in @blocks { @plant.colors.has(block.color) }

  // Each block begins with a full canister, and the plant's purge for that change of color.
  claim every index, block in @blocks {
    block.capacity == @plant.capacity
      and block.purge == @plant.purge_between(@blocks.get(index - 1)?.color, block.color)
  }

// Every body that has been painted, in order.
pub spec fn Shift.painted(self) -> [Body] { @blocks.flat_map(block => block.bodies) }

pub fn Shift.new(take plant: Plant) -> Shift {
  proved require plant.can_paint_every_body()
  claim identical(result.plant, old plant) and result.blocks.is_empty() and result.purges() == 0
  claim every component in Component.all { result.lost(component) == 0 }

  Shift { plant }
}

pub fn Shift.advise(self, body: Body) -> Advice {
  // Extending is advised exactly when it's safe, so no purge is advised that isn't needed.
  claim (result.action == :extend)
    == (@blocks.last() is some(open)
      and open.color == body.color
      and every component in Component.all { open.has_room(body.needs, component) })

  // The reason that's given is the true one.
  claim (result == :first_body) == @blocks.is_empty()
  claim (result == :other_color) == (@blocks.last() is some(open) and open.color != body.color)

  open = @blocks.last() else return :first_body
  if open.color != body.color { return :other_color }
  if open.holds(body.needs) { :fits } else { :short_of_paint }
}

// A new block is always safe, but extending is only safe when it's advised.
pub fn Shift.allows(self, body: Body, action: Action) -> Bool {
  claim result == (action == :new or @advise(body).action == :extend)

  action == :new or @advise(body) == :fits
}

// Returns the purge that a new block for this body would take.
pub fn Shift.next_purge(self, body: Body) -> Amounts {
  @plant.purge_between(@blocks.last()?.color, body.color)
}

pub fn Shift.paint(edit self, body: Body, action: Action) {
  proved require @plant.makes(body) and @allows(body, action)

  // The body is counted once, and costs a purge only if it starts a block.
  claim @painted() == (old self).painted() + [body]
  claim @purges() == (old self).purges() + if action == :new { 1 } else { 0 }

  // The body ends the open block, and the blocks before that stay as they were.
  spec closed = if action == :new { old @blocks.size } else { old @blocks.size - 1 }
  claim @blocks.size == closed + 1 and identical(@blocks[..closed], (old @blocks)[..closed])
  claim @blocks[closed].bodies
    == if action == :new { [body] } else { (old @blocks)[closed].bodies + [body] }

  // The figures stay as they are, and a new block takes the purge that an override would quote.
  claim identical(@plant, old @plant)
  claim if action == :new { @blocks[closed].purge == (old self).next_purge(body) }

  // A new block begins with no losses, and the shift's aren't forgotten.
  claim @blocks[closed].lost
    == if action == :new { paint.nothing } else { (old @blocks)[closed].lost }
  claim every component in Component.all { @lost(component) == (old self).lost(component) }

  match action {
    :extend => @blocks[@blocks.size - 1].extend(body)
    :new => @blocks.push(Block.start(@plant.capacity, @next_purge(body), body))
  }
}

// A loss can't take a level below zero, so it has to fit what's left in the open block.
pub fn Shift.can_lose(self, loss: Amounts) -> Bool {
  claim result
    == (@blocks.last() is some(open)
      and every component in Component.all { loss.amount(component) <= open.left(component) })

  @blocks.last() is some(open) and open.holds(loss)
}

pub fn Shift.lose(edit self, loss: Amounts) {
  proved require @can_lose(loss)

  // The loss comes off the open block's levels, and is counted once.
  spec open = old @blocks.size - 1
  claim @blocks.size == open + 1 and identical(@blocks[..open], (old @blocks)[..open])
  claim every component in Component.all {
    @blocks[open].left(component) == (old @blocks)[open].left(component) - loss.amount(component)
      and @lost(component) == (old self).lost(component) + loss.amount(component)
  }

  // The block stays open, and nothing else changes.
  claim @blocks[open].color == (old @blocks)[open].color
  claim @painted() == (old self).painted() and identical(@plant, old @plant)

  @blocks[@blocks.size - 1].lose(loss)
}

// The totals are i128s, since nothing limits the number of blocks.
pub fn Shift.body_count(self) -> i128 {
  claim result == @painted().size

  @blocks.sum(block => i128(block.bodies.size))
}

// Every block begins with a purge, including the first, and even if it's of 0 mL.
pub fn Shift.purges(self) -> Int { @blocks.size }

// Returns the milliliters that the purges have taken.
pub fn Shift.purged(self, component: Component) -> i128 {
  claim result == @blocks.sum(block => block.purge.amount(component))

  @blocks.sum(block => i128(block.purge.amount(component)))
}

// Returns the milliliters that have been lost to test sprays, touch-ups and leaks.
pub fn Shift.lost(self, component: Component) -> i128 {
  claim result == @blocks.sum(block => block.lost.amount(component))

  @blocks.sum(block => i128(block.lost.amount(component)))
}

// Returns the milliliters that have left the canister, going by its levels, apart from losses.
pub fn Shift.used(self, component: Component) -> i128 {
  // That's the sum of every painted body's needs, plus the purges.
  claim result == @painted().sum(body => body.needs.amount(component)) + @purged(component)

  @blocks.sum(block => {
    i128(block.capacity.amount(component) - block.left(component) - block.lost.amount(component))
  })
}
