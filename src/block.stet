// A color block: a run of bodies that are painted from one fill of the canister.
import ./paint { Component, Paint }
import ./plant { Body, Color, capacity, purge }

// `remaining` is what's in the canister, or for a closed block, what was in it at the end.
pub type Block {
  pub readonly color: Color,
  pub readonly bodies: List<Body>,
  pub readonly remaining: Paint,
}
  // No purge is spent on a block that paints nothing.
  claim not @bodies.is_empty()

  // Each body takes some paint, so counting the bodies can't overflow.
  claim @bodies.size <= capacity(:base)

  // No body is painted in another color than its own.
  claim every body in @bodies { body.color == @color }

  // No component ever goes below zero.
  claim @remaining.base >= 0.0 and @remaining.clear >= 0.0 and @remaining.hardener >= 0.0

  // The canister holds exactly what the purge and the bodies have left of a full one.
  claim is_left_by(@bodies, :base, @remaining.base)
  claim is_left_by(@bodies, :clear, @remaining.clear)
  claim is_left_by(@bodies, :hardener, @remaining.hardener)

// What a block of these bodies takes out of the canister.
pub spec fn demand(bodies: [Body], component: Component) -> Int {
  purge(component) + bodies.sum(body => body.need(component))
}

spec fn is_left_by(bodies: [Body], component: Component, amount: F64) -> Bool {
  left = capacity(component) - demand(bodies, component)
  0 <= left <= capacity(component) and amount == F64(left)
}

fn needs(body: Body) -> Paint { Paint.of(component => body.need(component)) }

// Changes color: fills the canister with the body's color, purges, and paints the body.
pub fn Block.start(body: Body) -> Block {
  claim result.color == body.color and result.bodies == [body]

  refilled = Paint.of(capacity) - Paint.of(purge)
  Block { color: body.color, bodies: [body], remaining: refilled - needs(body) }
}

// Returns whether the canister holds less of this component than the body needs.
pub fn Block.lacks(self, body: Body, component: Component) -> Bool {
  claim result == (demand(@bodies, component) + body.need(component) > capacity(component))

  @remaining.amount(component) < needs(body).amount(component)
}

pub fn Block.has_paint_for(self, body: Body) -> Bool {
  claim result == every component in Component.all {
    demand(@bodies, component) + body.need(component) <= capacity(component)
  }

  not Component.all.any(component => @lacks(body, component))
}

pub fn Block.extend(edit self, body: Body) {
  proved require body.color == @color and @has_paint_for(body)
  claim @color == old @color and @bodies == old @bodies + [body]

  // The same argument covers each component.
  proof takes_exactly(@bodies, body, :base, @remaining.base)
  proof takes_exactly(@bodies, body, :clear, @remaining.clear)        // As above.
  proof takes_exactly(@bodies, body, :hardener, @remaining.hardener)  // As above.
  @bodies.push(body)
  @remaining -= needs(body)
}

// Subtracting a body's need as a float doesn't round.
proof fn takes_exactly(bodies: [Body], body: Body, component: Component, amount: F64) {
  require is_left_by(bodies, component, amount)
  require demand(bodies, component) + body.need(component) <= capacity(component)
  claim is_left_by(bodies + [body], component, amount - F64(body.need(component)))

  subtracts_exactly(capacity(component) - demand(bodies, component), body.need(component))
}

proof fn subtracts_exactly(a: Int, b: Int) {
  require 0 <= b <= a <= 1_000_000_000
  claim F64(a) - F64(b) == F64(a - b)
}

// Returns the milliliters that are in the canister.
pub fn Block.left(self, component: Component) -> Int {
  claim result == capacity(component) - demand(@bodies, component)
  claim 0 <= result <= capacity(component)
  claim never panics

  @remaining.amount(component).to_int() else panic("a canister holds a finite amount")
}
