// Fractions as they're taught in school, with no canceling. Claims use these to say what the real
// arithmetic has to equal.

pub spec data Ratio { top: Int, bottom: Int } where bottom > 0

pub spec fn whole(n: Int) -> Ratio { Ratio { top: n, bottom: 1 } }

pub spec fn Ratio.plus(self, other: Ratio) -> Ratio {
  Ratio { top: @top * other.bottom + other.top * @bottom, bottom: @bottom * other.bottom }
}

pub spec fn Ratio.times(self, other: Ratio) -> Ratio {
  Ratio { top: @top * other.top, bottom: @bottom * other.bottom }
}

pub spec fn Ratio.equals(self, other: Ratio) -> Bool { @top * other.bottom == other.top * @bottom }

pub spec fn Ratio.is_below(self, other: Ratio) -> Bool { @top * other.bottom < other.top * @bottom }
