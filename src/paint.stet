// Amounts of the three components that a body is painted with.

pub table Component | label: Str {
  base              | "base coat"
  clear             | "clear coat"
  hardener          | "hardener"
}

pub const max_milliliters = 1_000_000

pub type Milliliters = Int where 0 <= it <= max_milliliters

// One of a plant's figures.
pub data Amounts { base: Milliliters, clear: Milliliters, hardener: Milliliters }

pub const nothing = Amounts { base: 0, clear: 0, hardener: 0 }

fn parse_milliliters(word: Str) -> Milliliters? { word.parse_digits_max(10, max_milliliters) }

// Returns none unless each word is only digits, and at most max_milliliters.
pub fn Amounts.parse(base: Str, clear: Str, hardener: Str) -> Amounts? {
  Amounts {
    base: try parse_milliliters(base),
    clear: try parse_milliliters(clear),
    hardener: try parse_milliliters(hardener),
  }
}

pub fn Amounts.amount(self, component: Component) -> Milliliters {
  // Every proof about amounts goes through here, so these tie each one to its own figure.
  claim if component == :base { result == @base }
  claim if component == :clear { result == @clear }
  claim if component == :hardener { result == @hardener }

  match component {
    :base => @base
    :clear => @clear
    :hardener => @hardener
  }
}

// An amount of each component, in milliliters. A vector's fields have to be floats, but they only
// ever hold whole numbers, so subtracting them never rounds.
pub data Paint { base: F64, clear: F64, hardener: F64 }

pub Paint is vector

pub fn Paint.of(amounts: Amounts) -> Paint {
  Paint { base: F64(amounts.base), clear: F64(amounts.clear), hardener: F64(amounts.hardener) }
}

pub fn Paint.amount(self, component: Component) -> F64 {
  match component {
    :base => @base
    :clear => @clear
    :hardener => @hardener
  }
}
