// Places sizes along a ruler that starts at zero.
import ./notes { Note }

// The ruler is `steps` round numbers long.
pub data Axis { step: Int, steps: Int }

// It leaves room past the largest size, so that a range with no ceiling is seen to go on.
pub fn Axis.fitting(notes: [Note]) -> Axis { Axis.past(notes.map(note => note.size).max() else 1) }

fn Axis.past(largest: Int) -> Axis {
  length = largest + largest / 5 + 1
  var power = 1
  loop {
    for step in [power, 2 * power, 5 * power] {
      if length <= 6 * step { return Axis { step, steps: length.ceil_div(step) } }
    }

    power *= 10
  }
}

// How far along a size is, to a tenth of a percent. Whatever is past the end stops there.
pub fn Axis.percent(self, size: Int) -> F64 {
  length = @step * @steps
  (F64(min(size, length)) / F64(length) * 100.0).round_to(1)
}

expect Axis.past(283) == Axis { step: 100, steps: 4 }
expect Axis.past(65) == Axis { step: 20, steps: 4 }
expect Axis.past(283).percent(50) == 12.5 and Axis.past(283).percent(9999) == 100.0
