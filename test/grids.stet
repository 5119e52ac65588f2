// The shape of a grid, for the tests and the scripts alike.

// Returns each pair of neighbors in a square of cells, which are numbered row by row.
pub fn neighbors(width: Int) -> List<(Int, Int)> {
  var pairs = List<(Int, Int)>()
  for cell in 0..width * width {
    if cell % width < width - 1 { pairs.push((cell, cell + 1)) }
    if cell / width < width - 1 { pairs.push((cell, cell + width)) }
  }

  pairs
}
