// Puts together the lost parts that touch, so that they're reported as one detail.
import graph

// Returns each set's parts joined into one, in the order of their first parts. `sets` is of the
// parts' positions.
pub fn merge<T: Plain>(parts: [T], take sets: graph.UnionFind, join: fn(T, T) -> T) -> List<T> {
  var merged = Map<Int, T>()
  for id, part in parts {
    root = sets.find(id)
    merged[root] = if merged.get(root) is some(earlier) { join(earlier, part) } else { part }
  }

  merged.values()
}
