import ./order { Natural }

// In these tests, each boundary's value is its key.
type Numbers = Tree<Natural<Int>, Int>

fn numbers(keys: [Int]) -> Numbers {
  var tree = Numbers.empty()
  for key in keys { tree.push(Boundary { key, value: key }) }
  tree
}

fn counting(low: Int, high: Int) -> List<Int> { List.filled_by(high - low, i => low + i) }

// Lists a tree's keys, and checks the height and the balance of each node on the way.
fn checked_keys(tree: Numbers) -> List<Int> {
  node = tree.root else {
    expect tree.height == 0
    return []
  }

  expect tree.height == max(node.left.height, node.right.height) + 1
  expect (node.left.height - node.right.height).abs() <= 1
  checked_keys(node.left) + [node.boundary.key] + checked_keys(node.right)
}

test "trees of any two sizes append to a balanced one" {
  for split in 0..40 {
    for size in split..80 {
      var tree = numbers(counting(0, split))
      tree.append(numbers(counting(split, size)))
      expect checked_keys(tree) == counting(0, size)
    }
  }
}

test "popping gives the boundaries in order, and keeps the balance" {
  var tree = numbers(counting(0, 100))
  for key in 0..100 {
    expect tree.pop_first()?.boundary.key == key
    expect checked_keys(tree) == counting(key + 1, 100)
  }

  expect tree.pop_first() is none
}
