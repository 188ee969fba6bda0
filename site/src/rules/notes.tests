// Compares the whole way from entries to grams with a slow model that's written from the README.
import ./entries { Tasting }
import ./findings { findings_in }
import ./fixtures {
  bowl, half_of_sauce, march, quarter_of_sugar, sauce_line, small_box, stew, sugar_line,
}
import ./scale { Weight }

// Sizes for the bowl, in ml. They often tie, or lie at the very edge of another's leeway.
table Bowl | ml: Int {
  smaller  | 180
  small    | 190
  middling | 200
  large    | 210
  larger   | 220
  huge     | 300
}

// Half a bowl of fish sauce is 0.60 g for each ml of the bowl, and a quarter of sugar is 0.20 g.
table Filling | hundredths_per_ml: Int {
  sauce       | 60
  sugar       | 20
}

table percent_of(batch: Batch) -> Int {
  :quarter => 25
  :half    => 50
  :full    => 100
  :double  => 200
  :triple  => 300
}

type Day = Int where 1 <= it <= 3
type Verdicts = List<(Verdict, Bool)> where it.size <= 3

type Entry =
  | weighed(Day, Filling, Bowl, is_set_aside: Bool)
  | cooked(Day, Batch, sauce: Bowl, on_sauce: Verdicts, sugar: Bowl, on_sugar: Verdicts)

type Entries = List<Entry> where it.size <= 5

// A weighing has no verdict.
data Said { day: Day, size: Int, verdict: Verdict?, is_set_aside: Bool }

fn weight(filling: Filling, size: Bowl, batch: Batch) -> Grams {
  Weight.units(size.ml * filling.hundredths_per_ml * percent_of(batch) / 100)
}

fn tastings(verdicts: Verdicts) -> List<Tasting> {
  verdicts.map(((verdict, is_set_aside)) => Tasting { taster: "Ba", verdict, is_set_aside })
}

fn box_of(entries: Entries) -> RecipeBox {
  var box = small_box()
  for entry in entries {
    match entry {
      :weighed(day, filling, size, is_set_aside) => box.put_weighing(
        WeighingId(box.new_id()),
        Weighing {
          amount: if filling == :sauce { half_of_sauce } else { quarter_of_sugar },
          date: march(day),
          grams: weight(filling, size, :full),
          is_set_aside,
        },
      )
      :cooked(day, batch, sauce, on_sauce, sugar, on_sugar) => {
        trials = [
          Trial {
            line: sauce_line,
            grams: weight(:sauce, sauce, batch),
            tastings: tastings(on_sauce),
          },
          Trial {
            line: sugar_line,
            grams: weight(:sugar, sugar, batch),
            tastings: tastings(on_sugar),
          },
        ]
        box.put_attempt(AttemptId(box.new_id()), Attempt {
          recipe: stew,
          date: march(day),
          batch,
          trials,
        })
      }
    }
  }

  box
}

// The model counts in tenths of a ml, and the oldest comes first.
fn said_in(entries: Entries) -> List<Said> {
  var all = List<Said>()
  for entry in entries {
    match entry {
      :weighed(day, _, size, is_set_aside) =>
        all.push(Said { day, size: size.ml * 10, verdict: none, is_set_aside })
      :cooked(day, _, sauce, on_sauce, sugar, on_sugar) => for (size, verdicts) in [
        (sauce, on_sauce),
        (sugar, on_sugar),
      ] {
        for (verdict, is_set_aside) in verdicts {
          all.push(Said { day, size: size.ml * 10, verdict, is_set_aside })
        }
      }
    }
  }

  all.sorted_by(said => said.day)
}

fn allows(said: Said, size: Int, all: [Said]) -> Bool {
  (low, high) = (said.size * 90 / 100, said.size * 110 / 100)
  match said.verdict {
    none => said.size * 95 <= size * 100 <= said.size * 105
    some(:too_little) => size > said.size
    some(:too_much) => size < said.size
    some(:right) if size < said.size => size >= low
      and not all.any(other => other.verdict == Verdict.too_much and low < other.size <= said.size)
    some(:right) if size > said.size => size <= high
      and not all.any(
        other => other.verdict == Verdict.too_little and said.size <= other.size < high
      )
    some(:right) => true
  }
}

test "the ranges and the suggestions are those of a slow model" (entries: Entries, batch: Batch) {
  (box, all) = (box_of(entries), said_in(entries))
  counted = all.filter(said => not said.is_set_aside)
  found = findings_in(box)
  expect found.size == min(all.size, 1)
  finding = found.get(Subject { measure: bowl }) else return
  expect finding.set_aside.size == all.size - counted.size
  expect finding.notes.map(note => (note.size, note.opinion?.verdict))
    == counted.map(said => (said.size * 100_000, said.verdict))

  // Every end is a whole or a half ml, so these are each end and a size to either side of it.
  sizes = Bowl.all.flat_map(size => ends_near(size.ml * 10))

  // A size is in a range unless another pleases all the same notes, and more besides.
  pleased = sizes.map(size => counted.map(said => allows(said, size, counted)))
  for at, size in sizes {
    is_beaten = counted.is_empty()
      or pleased.any(rival => rival != pleased[at] and is_within(pleased[at], rival))
    expect finding.ranges.any(range => range.has(size * 100_000)) == not is_beaten
  }

  // The leading range has the lowest of the sizes that please the most notes.
  fits = pleased.map(notes => notes.count(it => it))
  if finding.leading() is some(leader) {
    expect finding.support(leader) == fits.max()
    best = sizes.filter(size => counted.count(said => allows(said, size, counted)) == fits.max())
    expect leader.has((best.min() else panic("no size is best")) * 100_000)
  } else {
    expect counted.is_empty()
  }

  // What was last found right on each side is tried again, whichever line and batch it was for.
  for range in finding.ranges {
    liked = counted.last_where(
      said => said.verdict == Verdict.right and range.has(said.size * 100_000)
    ) else continue
    exact = liked.size * Filling.sauce.hundredths_per_ml * percent_of(batch) / 1000
    next = finding.suggestion(range, scale_of(box, half_of_sauce, batch))
      else panic("there's no suggestion")
    expect (next.units - exact).abs() <= if exact >= 20_000 { 250 } else { 50 }
  }
}

fn ends_near(size: Int) -> List<Int> {
  [90, 95, 100, 105, 110].flat_map(percent => [-1, 0, 1].map(off => size * percent / 100 + off))
}

fn is_within(few: [Bool], many: [Bool]) -> Bool {
  for at, has in few {
    if has and not many[at] { return false }
  }

  true
}
