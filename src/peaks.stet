// Keeps the highest value that each place in a row has been given. Giving one to a range of places
// takes time by the logarithm of its length.

// A binary tree, where node n has the children 2n and 2n + 1, and the second half is the places. A
// node's value is for all the places below it.
pub type Peaks { nodes: List<u32> }

pub fn Peaks.new(size: Size) -> Peaks { Peaks { nodes: List.filled(2 * size, u32(0)) } }

// Gives the value to the places from `start` up to `end`.
pub fn Peaks.raise(edit self, start: Size, end: Size, value: u32) {
  var low = @nodes.size / 2 + start, high = @nodes.size / 2 + end
  while low < high {
    // The ends are marked here, and the pairs between them are left to their parents.
    @nodes[low] = max(@nodes[low], value)
    @nodes[high - 1] = max(@nodes[high - 1], value)
    low = (low + 1) / 2
    high /= 2
  }
}

// Returns each place's highest value, or 0 if it has had none.
pub fn Peaks.settle(edit self) -> edit [u32] {
  for node in 2..@nodes.size { @nodes[node] = max(@nodes[node], @nodes[node / 2]) }
  @nodes[@nodes.size / 2..]
}
