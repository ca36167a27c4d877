// A color block: a run of bodies that are painted from one fill of the canister.
import ./paint { Amounts, Component, Paint }
import ./plant { Body }

// `remaining` is what's in the canister, or for a closed block, what was in it at the end.
pub type Block {
  pub readonly color: Text,
  pub readonly capacity: Amounts,
  pub readonly purge: Amounts,
  pub readonly bodies: List<Body>,
  pub readonly lost: Amounts,  // The total of the block's test sprays, touch-ups and leaks.
  pub readonly remaining: Paint,
}
  // No purge is spent on a block that paints nothing.
  claim not @bodies.is_empty()

  // Each body takes some base coat, which limits their number.
  claim @bodies.size <= @capacity.base

  // No body is painted in another color than its own.
  claim every body in @bodies { body.color == @color }

  // No component ever goes below zero.
  claim @remaining.base >= 0.0 and @remaining.clear >= 0.0 and @remaining.hardener >= 0.0

  // The canister holds exactly what the purge, the bodies and the losses have left of a full one.
  claim is_level(@remaining.base, @capacity.base, demand(@purge, @bodies, @lost, :base))
  claim is_level(@remaining.clear, @capacity.clear, demand(@purge, @bodies, @lost, :clear))
  claim is_level(@remaining.hardener, @capacity.hardener, demand(@purge, @bodies, @lost, :hardener))

// What a block of these bodies and losses takes out of the canister.
pub spec fn demand(purge: Amounts, bodies: [Body], lost: Amounts, component: Component) -> Int {
  purge.amount(component)
    + bodies.sum(body => body.needs.amount(component))
    + lost.amount(component)
}

spec fn is_level(amount: F64, full: Int, taken: Int) -> Bool {
  0 <= taken <= full <= paint.max_milliliters and amount == F64(full - taken)
}

// Changes color: fills the canister with the body's color, purges, and paints the body.
pub fn Block.start(capacity: Amounts, purge: Amounts, body: Body) -> Block {
  proved require plant.fits(capacity, purge, body)
  claim result.color == body.color and result.bodies == [body]
  claim result.capacity == capacity and result.purge == purge and result.lost == paint.nothing

  // The same argument covers each component.
  proof leaves_exactly(capacity.base, purge.base, body.needs.base)
  proof leaves_exactly(capacity.clear, purge.clear, body.needs.clear)
  proof leaves_exactly(capacity.hardener, purge.hardener, body.needs.hardener)
  remaining = Paint.of(capacity) - Paint.of(purge) - Paint.of(body.needs)
  Block { color: body.color, capacity, purge, bodies: [body], lost: paint.nothing, remaining }
}

// True if a full canister has enough of this component for the block, and for these amounts too.
pub spec fn Block.has_room(self, amounts: Amounts, component: Component) -> Bool {
  demand(@purge, @bodies, @lost, component) + amounts.amount(component)
    <= @capacity.amount(component)
}

// Returns whether the canister holds less of this component than is asked for.
pub fn Block.lacks(self, amounts: Amounts, component: Component) -> Bool {
  claim result == not @has_room(amounts, component)

  @remaining.amount(component) < Paint.of(amounts).amount(component)
}

pub fn Block.holds(self, amounts: Amounts) -> Bool {
  claim result == every component in Component.all { @has_room(amounts, component) }

  not Component.all.any(component => @lacks(amounts, component))
}

pub fn Block.extend(edit self, body: Body) {
  proved require body.color == @color and @holds(body.needs)
  claim @color == old @color and @bodies == old @bodies + [body]
  claim @capacity == old @capacity and @purge == old @purge and @lost == old @lost

  // The same argument covers each component.
  proof takes_exactly(self, body.needs, :base)
  proof takes_exactly(self, body.needs, :clear)     // As above.
  proof takes_exactly(self, body.needs, :hardener)  // As above.
  @bodies.push(body)
  @remaining -= Paint.of(body.needs)
}

// Takes paint that no body got out of the canister.
pub fn Block.lose(edit self, loss: Amounts) {
  proved require @holds(loss)
  claim @color == old @color and @bodies == old @bodies
  claim @capacity == old @capacity and @purge == old @purge
  claim every component in Component.all {
    @lost.amount(component) == (old @lost).amount(component) + loss.amount(component)
  }

  // The same argument covers each component.
  proof takes_exactly(self, loss, :base)
  proof takes_exactly(self, loss, :clear)     // As above.
  proof takes_exactly(self, loss, :hardener)  // As above.
  @lost = Amounts {
    base: @lost.base + loss.base,
    clear: @lost.clear + loss.clear,
    hardener: @lost.hardener + loss.hardener,
  }

  @remaining -= Paint.of(loss)
}

// Subtracting a body's need or a loss as a float doesn't round.
proof fn takes_exactly(block: Block, amounts: Amounts, component: Component) {
  require block.has_room(amounts, component)
  claim is_level(
    block.remaining.amount(component) - F64(amounts.amount(component)),
    block.capacity.amount(component),
    demand(block.purge, block.bodies, block.lost, component) + amounts.amount(component),
  )

  subtracts_exactly(block.left(component), amounts.amount(component))
}

// Nor does subtracting a purge and a need from a full canister.
proof fn leaves_exactly(full: Int, purge: Int, need: Int) {
  require 0 <= purge and 0 <= need and purge + need <= full <= paint.max_milliliters
  claim is_level(F64(full) - F64(purge) - F64(need), full, purge + need)

  // There are two subtractions, and neither rounds.
  subtracts_exactly(full, purge)
  subtracts_exactly(full - purge, need)
}

proof fn subtracts_exactly(a: Int, b: Int) {
  require 0 <= b <= a <= 1_000_000_000
  claim F64(a) - F64(b) == F64(a - b)
}

// Returns the milliliters that are in the canister.
pub fn Block.left(self, component: Component) -> Int {
  claim result == @capacity.amount(component) - demand(@purge, @bodies, @lost, component)
  claim 0 <= result <= @capacity.amount(component)
  claim never panics

  @remaining.amount(component).to_int() else panic("a canister holds a finite amount")
}
