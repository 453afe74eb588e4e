// Each method hangs from the number line by a stem, and bars cross the stems. Methods with equal or
// close ranks would share a stem, so that a bar for one would seem to join the other too. So the
// stems fan out until each is clear of its neighbors.
import ./bars { Bar }

const gap = 16
const overhang = 6  // how far a bar reaches past its outer stems

pub type Stems { pub readonly xs: List<Int> }
  claim every b in 0..@xs.size {
    every a in 0..b { @xs[a] + gap <= @xs[b] }
  }

// `marks` are the methods' positions on the line, from left to right. A crowd spreads evenly to
// both sides, as this averages pushing it right with pushing it left.
pub fn spread(marks: [Int]) -> Stems {
  claim result.xs.size == marks.size

  right = pushed_right(marks)
  mirrored = pushed_right(List.filled_by(marks.size, at => -marks[marks.size - 1 - at]))
  Stems {
    xs: List.filled_by(marks.size, at => (right[at] - mirrored[marks.size - 1 - at]).floor_div(2)),
  }
}

fn pushed_right(marks: [Int]) -> List<Int> {
  claim result.size == marks.size
  claim every b in 0..result.size {
    every a in 0..b { result[a] + gap <= result[b] }
  }

  var xs = List<Int>()
  for mark in marks {
    xs.push(if xs.last() is some(previous) { max(mark, previous + gap) } else { mark })
  }

  xs
}

// Returns the bar's left and right ends.
pub fn Stems.span(self, bar: Bar) -> (Int, Int) {
  require bar.last < @xs.size

  // It crosses its own methods' stems, and stays at least 10 pixels from all the others.
  claim every place, x in @xs {
    if bar.first <= place <= bar.last {
      result.0 < x < result.1
    } else {
      x <= result.0 - 10 or result.1 + 10 <= x
    }
  }

  (@xs[bar.first] - overhang, @xs[bar.last] + overhang)
}

test "stems hang straight down unless they're crowded" {
  expect spread([0, 100, 116]).xs == [0, 100, 116]
  expect spread([0, 100, 100, 100, 200]).xs == [0, 84, 100, 116, 200]
  expect spread([0, 0]).xs == [-8, 8]
}
