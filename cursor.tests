import ./node { Widths }
import ./tree { Tree }

type NarrowWidth = Int where 3 <= it <= 9

fn unchanged(item: Int, _other: Int) -> ProofOnly<Int> { proof_only(item) }

// Each item is equal to its position.
fn numbers(size: u8, width: NarrowWidth) -> Tree<Int> {
  var tree = Tree<Int>.new(Widths { leaf: width, branch: width })
  for item in 0..size {
    _ = tree.put(item, (a, b) => a < b, (edit _, edit _) => {}, unchanged)
  }

  tree
}

test "every range is walked in order, forward and backward" {
  tree = numbers(40, each(3, 4))
  for start in -1..=41 {
    for end in -1..=41 {
      expected = List.filled_by(40, item => item).filter(item => start <= item < end)
      expect tree.cursor(start, end).map(item => Int(item)) == expected
      expect tree.cursor(start, end).reversed().map(item => Int(item)) == expected.reversed()
    }
  }
}

type Step = next | previous | seek(i16) | seek_start | seek_end
type Steps = List<Step> where it.size <= 100

test "a cursor steps as an index does" (width: NarrowWidth, a: u8, b: u8, steps: Steps) {
  tree = numbers(255, width)
  (start, end) = (Int(min(a, b)), Int(max(a, b)))
  var cursor = tree.cursor(start, end), index = start
  for step in steps {
    match step {
      :next => if index < end {
        expect cursor.next() == index
        index += 1
      } else {
        expect cursor.next() is none
      }
      :previous => if index > start {
        index -= 1
        expect cursor.previous() == index
      } else {
        expect cursor.previous() is none
      }
      :seek(rank) => {
        cursor.seek(rank)
        index = min(max(Int(rank), start), end)
      }
      :seek_start => {
        cursor.seek_start()
        index = start
      }
      :seek_end => {
        cursor.seek_end()
        index = end
      }
    }

    expect cursor.rank() == index and cursor.count() == end - index
  }

  expect cursor.reversed().map(item => Int(item))
    == List.filled_by(end - index, back => end - 1 - back)
}
