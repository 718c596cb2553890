import ./order { Natural }

// In these tests, each boundary's value is its key.
type Numbers = Tree<Natural<Int>, Int>

fn numbers(keys: [Int]) -> Numbers {
  var tree = Numbers.empty()
  for key in keys { tree.push(Boundary { key, value: key }) }
  tree
}

fn counting(low: Int, high: Int) -> List<Int> { List.filled_by(high - low, i => low + i) }

// Lists a tree's keys, and checks the height and the balance of each node on the way.
fn checked_keys(tree: Numbers) -> List<Int> {
  node = tree.root else {
    expect tree.height == 0
    return []
  }

  expect tree.height == max(node.left.height, node.right.height) + 1
  expect (node.left.height - node.right.height).abs() <= 1
  checked_keys(node.left) + [node.boundary.key] + checked_keys(node.right)
}

test "trees of any two sizes append to a balanced one" {
  for split in 0..40 {
    for size in split..80 {
      var tree = numbers(counting(0, split))
      tree.append(numbers(counting(split, size)))
      expect checked_keys(tree) == counting(0, size)
    }
  }
}

test "popping gives the boundaries in order, and keeps the balance" {
  var tree = numbers(counting(0, 100))
  for key in 0..100 {
    expect tree.pop_first()?.boundary.key == key
    expect checked_keys(tree) == counting(key + 1, 100)
  }

  expect tree.pop_first() is none
}

test "a search finds the nearest boundary at or before a point, or strictly before it" {
  tree = numbers([10, 20, 30])
  expect tree.value_at(9) is none and tree.value_at(10) == 10 and tree.value_at(29) == 20
  expect tree.value_before(10) is none and tree.value_before(20) == 10
  expect tree.value_before(31) == 30
}

test "any run of boundaries can be replaced, and the tree stays balanced" {
  for low in 0..50 {
    for high in low..50 {
      for middle in [counting(low, low), counting(low, low + 1), counting(low, high + 1)] {
        var tree = numbers(counting(0, 50))
        tree.splice(low, high, numbers(middle))
        expect checked_keys(tree) == counting(0, low) + middle + counting(high + 1, 50)
      }
    }
  }
}

test "a splice between two boundaries removes neither" {
  var tree = numbers([10, 20])
  tree.splice(11, 19, numbers([11, 19]))
  expect checked_keys(tree) == [10, 11, 19, 20]
}

test "a list of any size makes a balanced tree" {
  for size in 0..130 {
    keys = counting(0, size)
    expect checked_keys(Numbers.of(keys.map(key => Boundary { key, value: key }))) == keys
  }
}
