// The first half of a draw is to choose some of the kernel's modes. The subset then has one item
// for each mode that was chosen. A set of modes has a chance in proportion to the product of their
// strengths, among all sets or among those of a fixed count (Kulesza and Taskar, "k-DPPs", 2011).

import ./spectrum { Mode }

// Returns the positions of the chosen modes, using a random number for each mode.
pub fn choose(modes: [Mode], count: Int?, numbers: [F64]) -> List<Int> {
  require numbers.size >= modes.size, 0 <= (count else 0) <= modes.size
  claim every index in result { 0 <= index < modes.size }
  claim result.size <= modes.size
  claim if count is some(fixed) { result.size == fixed }

  if count is some(fixed) {
    choose_exactly(modes, fixed, numbers)
  } else {
    choose_freely(modes, numbers)
  }
}

// Returns each mode's chance of being chosen.
pub fn chances(modes: [Mode], count: Int?) -> List<F64> {
  require 0 <= (count else 0) <= modes.size
  claim result.size == modes.size

  if count is some(fixed) { fixed_chances(modes, fixed) } else { free_chances(modes) }
}

// When the count is free, the modes are independent.
fn free_chances(modes: [Mode]) -> List<F64> { modes.map(mode => logistic(mode.log_strength)) }

fn choose_freely(modes: [Mode], numbers: [F64]) -> List<Int> {
  require numbers.size >= modes.size

  var chosen = List<Int>()
  for index, chance in free_chances(modes) {
    if numbers[index] < chance { chosen.push(index) }
  }

  chosen
}

fn choose_exactly(modes: [Mode], count: Int, numbers: [F64]) -> List<Int> {
  require 0 <= count <= modes.size, numbers.size >= modes.size
  claim result.size == count

  steps = step_chances(modes, count)
  var chosen = List<Int>()
  for index in reverse 0..modes.size {
    invariant 0 <= count - chosen.size <= index

    wanted = count - chosen.size
    if wanted == 0 { break }
    if wanted > index or numbers[index] < steps[index][wanted] { chosen.push(index) }
  }

  chosen
}

// Follows every path that `choose_exactly` can take.
fn fixed_chances(modes: [Mode], count: Int) -> List<F64> {
  require 0 <= count <= modes.size

  steps = step_chances(modes, count)
  var chances = List.filled(modes.size, 0.0)
  var still_wanting = List.filled(count + 1, 0.0)  // The chance that so many are still wanted.
  still_wanting[count] = 1.0
  for index in reverse 0..modes.size {
    for wanted in 1..=count {
      taken = still_wanting[wanted] * steps[index][wanted]
      chances[index] += taken
      still_wanting[wanted] -= taken
      still_wanting[wanted - 1] += taken
    }
  }

  chances
}

// Entry [index][wanted] is the chance of choosing that mode, when `wanted` more are to be chosen
// from it and the modes before it.
fn step_chances(modes: [Mode], count: Int) -> List<List<F64>> {
  require 0 <= count <= modes.size
  claim result.size == modes.size
  claim every step in result { step.size == count + 1 }

  // For each size, this is the logarithm of the total weight of the sets of the modes so far.
  var totals = List.filled(count + 1, -F64.infinity())
  totals[0] = 0.0

  var steps = List<List<F64>>()
  for index, mode in modes {
    var step = List.filled(count + 1, 0.0)
    for wanted in reverse 1..min(count, index + 1) + 1 {
      (with_it, without_it) = (totals[wanted - 1] + mode.log_strength, totals[wanted])
      step[wanted] = logistic(with_it - without_it)
      totals[wanted] = max(with_it, without_it) + (-(with_it - without_it).abs()).exp().log1p()
    }

    steps.push(step)
  }

  steps
}

// Turns the logarithm of some odds into a chance.
fn logistic(log_odds: F64) -> F64 { 1.0 / (1.0 + (-log_odds).exp()) }
