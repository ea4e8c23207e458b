// The first half of a draw is to choose some of the kernel's modes. The subset then has one item
// for each mode that was chosen.

import ./spectrum { Mode }

// Returns each mode's chance of being chosen when the size is free, and they're independent.
pub fn free_chances(modes: [Mode]) -> List<F64> {
  modes.map(mode => 1.0 / (1.0 + (-mode.log_strength).exp()))
}

// Returns the positions of the modes for a draw of free size, using a random number for each mode.
pub fn choose_freely(modes: [Mode], numbers: [F64]) -> List<Int> {
  var chosen = List<Int>()
  for index, chance in free_chances(modes) {
    if numbers[index] < chance { chosen.push(index) }
  }

  chosen
}
