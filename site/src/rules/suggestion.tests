import ./range { ranges_left }
import ./scale { Verdict }

const third_of_sugar = Scale { portion: 40, density: 85 }

fn next_after(notes: [(Verdict, Grams)]) -> List<Grams?> {
  ranges = notes.map(((verdict, grams)) => third_of_sugar.allowed_by(verdict, grams))
  ranges_left(ranges).map(range => suggest(range, third_of_sugar))
}

test "it tries the middle, or a quarter past the only end that's known" {
  expect next_after([(:too_little, 40.0), (:too_much, 80.0)]) == [60.0]
  expect next_after([(:too_little, 40.0)]) == [50.0]
  expect next_after([(:too_much, 80.0)]) == [60.0]
}

test "it rounds to what's easy to weigh, but never out of the range" {
  expect next_after([(:too_little, 400.0), (:too_much, 424.0)]) == [410.0]
  expect next_after([(:too_little, 400.0), (:too_much, 404.0)]) == [402.0]
  expect next_after([(:too_little, 40.0), (:too_much, 41.0)]) == [40.5]
  expect next_after([(:too_little, 40.0), (:too_much, 40.01)]) == [none]
}

// Each liked size comes to 111.111 g here, and is one end of its range.
test "a liked size at either end of the range is rounded inward, and not given up" {
  (scale, liked) = (Scale { portion: 240 }, 55_555_555)
  expect suggest(Range { low: liked, high: 61_111_111 }, scale, liked) == 111.12
  expect suggest(Range { low: 50_000_000, high: liked }, scale, liked) == 111.0
  expect suggest(Range { low: 55_552_000, high: liked }, scale, liked) == 111.11
}

test "the lightest and the heaviest weights can be suggested, but nothing beyond them" {
  expect next_after([(:too_much, 0.02)]) == [0.01] and next_after([(:too_much, 0.01)]) == [none]
  expect next_after([(:too_little, 49_000.0)]) == [50_000.0]
  expect next_after([(:too_little, 50_000.0)]) == [none]
}

test "a disagreement gets a suggestion for each side, and none for the middle" {
  expect next_after([(:right, 100.0), (:right, 150.0)]) == [100.0, 150.0]
}

test "following the suggestions finds her amount within ten attempts" {
  for hers in 10..=120 {
    var notes = List<(Verdict, Grams)>(), next: Grams = 40.0
    while (next.units - hers * 100).abs() * 10 > next.units {
      notes.push((if next.units > hers * 100 { :too_much } else { :too_little }, next))
      expect notes.size < 10
      next = next_after(notes)[0] else panic("there's no suggestion")
    }
  }
}
