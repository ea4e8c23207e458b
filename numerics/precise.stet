// Dot products of vectors no longer than 1, to about 23 decimal places, so that little is lost when
// nearly equal ones are subtracted.
//
// A number is kept as the sum of a coarse part, which is a multiple of 2^-26, and a tiny fine part.
// A float holds products of coarse parts and their sums exactly, so only the fine parts are
// rounded.

import math

// Adding this to a small number rounds it to a multiple of 2^-26. It's 1.5 times 2^26.
const rounder = 100_663_296.0

pub type Precise { coarse: F64, fine: F64 }

pub fn Precise.new(value: F64) -> Precise {
  coarse = (value + rounder) - rounder
  Precise { coarse, fine: value - coarse }
}

pub fn Precise.value(self) -> F64 { @coarse + @fine }

pub fn Precise.plus(self, other: Precise) -> Precise {
  Precise { coarse: @coarse + other.coarse, fine: @fine + other.fine }
}

pub fn Precise.minus(self, other: Precise) -> Precise {
  Precise { coarse: @coarse - other.coarse, fine: @fine - other.fine }
}

fn Precise.times(self, other: Precise) -> Precise {
  Precise { coarse: @coarse * other.coarse, fine: @coarse * other.fine + @fine * other.value() }
}

pub fn Precise.over(self, divisor: Precise) -> Precise {
  coarse = Precise.new(@value() / divisor.value()).coarse
  rest = (@coarse - coarse * divisor.coarse) + (@fine - coarse * divisor.fine)
  Precise { coarse, fine: rest / divisor.value() }
}

pub fn Precise.sqrt(self) -> Precise {
  root = @value().sqrt()
  coarse = Precise.new(root).coarse
  Precise { coarse, fine: ((@coarse - coarse * coarse) + @fine) / (coarse + root) }
}

pub type Vector { pub readonly coarse: List<F64>, fine: List<F64> }
  claim @fine.size == @coarse.size

pub fn Vector.new(values: [F64]) -> Vector {
  claim result.size() == values.size

  Vector {
    coarse: values.map(value => Precise.new(value).coarse),
    fine: values.map(value => Precise.new(value).fine),
  }
}

pub fn Vector.size(self) -> Int { @coarse.size }

pub fn Vector.at(self, index: Int) -> Precise {
  proved require 0 <= index < @size()

  Precise { coarse: @coarse[index], fine: @fine[index] }
}

pub fn Vector.values(self) -> List<F64> {
  claim result.size == @size()

  List.filled_by(@coarse.size, index => @at(index).value())
}

pub fn Vector.push(edit self, entry: Precise) {
  claim @size() == (old self).size() + 1

  @coarse.push(entry.coarse)
  @fine.push(entry.fine)
}

// The other vector may be longer, and then its extra entries don't count.
pub simd fn Vector.dot(self, other: Vector) -> Precise {
  proved require @size() <= other.size()

  // Four sums run side by side, so that they fill the processor's vectors.
  var coarse = [0.0; 4], fine = [0.0; 4]
  for block in 0..@size() / 4 {
    for lane in 0..4 {
      product = @at(4 * block + lane).times(other.at(4 * block + lane))
      coarse[lane] += product.coarse
      fine[lane] += product.fine
    }
  }

  var total = Precise { coarse: coarse.sum(), fine: fine.sum() }
  for index in @size() / 4 * 4..@size() { total = total.plus(@at(index).times(other.at(index))) }
  total
}
