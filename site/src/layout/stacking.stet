// Slides the cells of each column up and down, so that flows run as level as they can.
import ./layers { Layers }

const rounds = 40

// A hop is level when the top of its `to` cell is `drop` below that of its `from` cell.
pub data Pull { from: Size, to: Size, weight: F64, drop: F64 }

// Neighbors that press on each other move as one block. `moment / weight` is where it wants to be.
data Block { count: Int = 1, weight: F64, moment: F64 }

// Returns the top of each cell, where the highest is at 0. A height includes the cell's margins.
pub fn stack(layers: Layers, heights: [F64], pulls: [Pull]) -> List<F64> {
  var pulls_on = List.filled(heights.size, List<Pull>())
  for pull in pulls {
    pulls_on[pull.to].push(pull)
    pulls_on[pull.from].push(Pull { ..pull, from: pull.to, to: pull.from, drop: -pull.drop })
  }

  var tops = List.filled(heights.size, 0.0)
  for _ in 0..rounds {
    for column in layers.columns { settle(edit tops, column, heights, pulls_on) }
  }

  highest = tops.min() else 0.0
  tops.map(top => top - highest)
}

// Each cell's position is counted as a shift from where it would be in a tightly packed column. The
// cells then overlap just when a shift is less than the one above it.
fn settle(edit tops: List<F64>, column: [Size], heights: [F64], pulls_on: [List<Pull>]) {
  var blocks = List<Block>(), packed = 0.0
  for cell in column {
    // A cell that nothing pulls on still needs some weight to divide by.
    var block = Block { weight: 0.001, moment: 0.0 }
    for pull in pulls_on[cell] {
      block.weight += pull.weight
      block.moment += pull.weight * (tops[pull.from] + pull.drop - packed)
    }

    add_below(edit blocks, block)
    tops[cell] = packed
    packed += heights[cell]
  }

  shifts = blocks.flat_map(block => List.filled(block.count, block.shift()))
  for row, cell in column { tops[cell] += shifts[row] }
}

fn add_below(edit blocks: List<Block>, take block: Block) {
  while blocks.last() is some(above) and above.shift() > block.shift() {
    block.count += above.count
    block.weight += above.weight
    block.moment += above.moment
    _ = blocks.pop()
  }

  blocks.push(block)
}

fn Block.shift(self) -> F64 { @moment / @weight }
