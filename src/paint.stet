// Amounts of the three components that a body is painted with.

pub table Component | label: Str {
  base              | "base coat"
  clear             | "clear coat"
  hardener          | "hardener"
}

// An amount of each component, in milliliters. A vector's fields have to be floats, but they only
// ever hold whole numbers, so subtracting them never rounds.
pub data Paint { base: F64, clear: F64, hardener: F64 }

pub Paint is vector

pub fn Paint.of(milliliters: fn(Component) -> Int) -> Paint {
  Paint {
    base: F64(milliliters(:base)),
    clear: F64(milliliters(:clear)),
    hardener: F64(milliliters(:hardener)),
  }
}

pub fn Paint.amount(self, component: Component) -> F64 {
  match component {
    :base => @base
    :clear => @clear
    :hardener => @hardener
  }
}
