// A slow, plain model of chains that are too large to run. It follows outputs back through one
// window at a time, in numbers that have no limit. The windows have the default anchor, spacing and
// fill, and no padding but what's explicit.

import big { Integer }
import footprint { Fraction, Limit }
import ./model { Network }

// A fraction of any size, which needn't be in its lowest terms.
pub type Exact { numerator: Integer, denominator: Integer }

pub fn Exact.new(numerator: Int, denominator: Int = 1) -> Exact {
  Exact { numerator: Integer.from_int(numerator), denominator: Integer.from_int(denominator) }
}

fn Exact.plus(self, other: Exact) -> Exact {
  Exact {
    numerator: @numerator.mul(other.denominator).add(other.numerator.mul(@denominator)),
    denominator: @denominator.mul(other.denominator),
  }
}

pub fn Exact.minus(self, other: Exact) -> Exact { @plus(other.times(Exact(-1))) }

pub fn Exact.times(self, other: Exact) -> Exact {
  Exact {
    numerator: @numerator.mul(other.numerator),
    denominator: @denominator.mul(other.denominator),
  }
}

fn Exact.inverse(self) -> Exact { Exact { numerator: @denominator, denominator: @numerator } }

fn Exact.exceeds(self, other: Exact) -> Bool { @minus(other).numerator.sign() > 0 }

fn Exact.floor(self) -> Exact {
  Exact { ..Exact(0), numerator: divide(@numerator, @denominator) }
}

fn Exact.reduced(self) -> Exact {
  common = Integer.from_sign_and_magnitude(false, @numerator.magnitude.gcd(@denominator.magnitude))
  Exact { numerator: divide(@numerator, common), denominator: divide(@denominator, common) }
}

// Returns it as a Fraction, or none if its lowest terms are past the limit.
pub fn Exact.fraction(self) -> Fraction? {
  lowest = @reduced()
  (numerator, denominator) = (try lowest.numerator.to_int(), try lowest.denominator.to_int())
  if denominator <= 1 << 56 { Fraction(numerator, denominator) } else { none }
}

fn divide(number: Integer, divisor: Integer) -> Integer {
  number.div_rounded(divisor, :floor) else panic("the divisor is 0")
}

// One window. The offsets are from `i * stride`, for output i: what it stands for, and the first
// and last inputs that it reads, before they're rounded down.
data Link { stride: Exact, origin: Exact, oldest: Exact, newest: Exact }

fn Link.new(network: Network) -> Link {
  match network {
    :window(window) => {
      before = if window.padding is :explicit(amount, _) { amount } else { 0 }
      Link {
        stride: Exact(window.stride),
        origin: Exact(window.size - 1, 2).minus(Exact(before)),
        oldest: Exact(-before),
        newest: Exact(window.size - 1 - before),
      }
    }
    :enlarge(window) => {
      (stride, cut) = (Exact(1, window.factor), Exact(window.cut_before))
      Link {
        stride,
        origin: cut.minus(Exact(window.size - 1, 2)).times(stride),
        oldest: cut.plus(Exact(window.factor - window.size)).times(stride),
        newest: cut.times(stride),
      }
    }
    else => panic("a chain has only windows")
  }
}

pub fn origin(chain: [Network]) -> Exact {
  var position = Exact(0)
  for link in reverse chain.map(window => Link(window)) {
    position = position.times(link.stride).plus(link.origin)
  }

  position
}

// Returns the furthest input that an output can read.
fn newest(links: [Link], output: Exact) -> Exact {
  var position = output
  for link in reverse links {
    position = position.times(link.stride).plus(link.newest).floor()
  }

  position
}

// Returns the smallest shift of the input that shifts every signal by whole positions, and how far
// that shifts the output.
fn period(links: [Link]) -> (Exact, Exact) {
  var inputs = Exact(1), shift = Exact(1)
  for link in links {
    shift = shift.times(link.stride.inverse()).reduced()
    repeats = Exact { ..Exact(0), numerator: shift.denominator }
    inputs = inputs.times(repeats)
    shift = shift.times(repeats).floor()
  }

  (inputs, shift)
}

// Returns the origin, the lookahead and the delay, of a chain whose period is short.
pub fn fractions(chain: [Network]) -> List<Exact> {
  links = chain.map(window => Link(window))
  (inputs, shift) = period(links)
  outputs = shift.numerator.to_int() else panic("the period is too long")
  var lookahead = newest(links, Exact(0))
  for output in 1..outputs {
    ahead = newest(links, Exact(output)).minus(inputs.times(Exact(output, outputs)))
    if ahead.exceeds(lookahead) { lookahead = ahead }
  }

  [origin(chain), lookahead, lookahead.minus(origin(chain))]
}

// Whether the chain is past this limit. It has no padding or cuts, and none of its enlarging
// windows is smaller than its factor.
pub fn is_past(limit: Limit, chain: [Network], trims: Bool) -> Bool {
  links = chain.map(window => Link(window))
  (inputs, outputs) = period(links)
  enlarges = chain.any(window => window is :enlarge(_))
  match limit {
    :period => (enlarges or trims) and [inputs, outputs].any(size => size.exceeds(Exact(65_536)))
    :fraction => enlarges and fractions(chain).any(number => number.fraction() is none)
    :distance => {
      var distances = distances_in(links)
      if not enlarges { distances += [inputs, origin(chain).times(Exact(2))] }
      if chain is [:enlarge(window)] { distances.push(Exact(window.size)) }
      distances.any(distance => distance.exceeds(Exact(1 << 56)))
    }
    :outputs | :tiles => false
  }
}

// Returns how far before and after the input's start a tile for the first period's outputs goes.
fn distances_in(links: [Link]) -> List<Exact> {
  (inputs, outputs) = period(links)
  var oldest = Exact(0)
  for link in reverse links { oldest = oldest.times(link.stride).plus(link.oldest).floor() }

  start = oldest.times(inputs.inverse()).floor().times(inputs)
  [Exact(0).minus(start), newest(links, outputs.minus(Exact(1))).plus(Exact(1))]
}
