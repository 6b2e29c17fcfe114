import ./model
import ./samples { Sample, SmallHold, cook, count, discard, records_of, sale }

test "an empty spell lasts until a batch goes in, or the log ends" {
  rebuilt = stock.rebuild([cook(0, 1), sale(10, 1), cook(30, 1), discard(40, 1), sale(50, 1)], 60)
  expect empty_spells(rebuilt, 90) == [
    EmptySpell { from: 10, to: 30, ended_by: :logged_batch },
    EmptySpell { from: 40, to: 50, ended_by: :inferred_batch, unsure_from: 40 },
    EmptySpell { from: 50, to: 90, ended_by: :end_of_log },
  ]
}

test "swapping one batch for another leaves no empty spell" {
  rebuilt = stock.rebuild([cook(0, 1), discard(60, 1), cook(60, 1), sale(70, 1)], 60)
  expect empty_spells(rebuilt, 70) == []
}

test "empty spells cover just the seconds with no stock" (samples: List<Sample>, hold: SmallHold) {
  rebuilt = stock.rebuild(records_of(samples), hold)
  spells = empty_spells(rebuilt, 20)
  for time in 0..20 {
    is_empty =
      samples.any(sample => sample.at <= time) and rebuilt.before(time + 1).remaining() == 0
    expect spells.count(spell => spell.from <= time < spell.to) == Int(is_empty)
  }
}

test "no story has a piece in the case before a spell turns unsure" (seed: u64, hold: SmallHold) {
  // The last discard often needs an inferred batch.
  records = model.counted_log(seed) + [discard(model.last_time, 1)]
  for spell in empty_spells(stock.rebuild(records, hold), model.last_time) {
    unsure_from = spell.unsure_from else continue
    if unsure_from == spell.from { continue }
    stories = model.stories_with_any_timing(records)
    for time in spell.from..unsure_from {
      expect stories.all(story => not story.any(piece => piece.cooked_at <= time < piece.left_at))
    }
  }
}

type Hour = Int where 0 <= it < 24
type SomeHour = Int where -50 <= it <= 50

test "opening hours leave just the open parts of a spell, each as long as it can be" (
  from: SomeHour,
  to: SomeHour,
  opens: Hour,
  closes: Hour,
) {
  if from >= to or opens == closes { return }
  var expected = List<EmptySpell>()
  for hour in from..to {
    of_day = hour.floor_mod(24)
    is_open = if opens < closes { opens <= of_day < closes } else { not closes <= of_day < opens }
    if not is_open { continue }
    var start = 3600 * hour
    if expected.last() is some(last) and last.to == start {
      start = last.from
      expected.pop()
    }

    ended_by: SpellEnd = if hour + 1 == to { :inferred_batch } else { :closing }
    expected.push(EmptySpell { from: start, to: 3600 * (hour + 1), ended_by })
  }

  spell = EmptySpell { from: 3600 * from, to: 3600 * to, ended_by: :inferred_batch }
  expect spell.during(Hours { opens: 3600 * opens, closes: 3600 * closes }) == expected
}

test "a piece can stay too long without being sold" {
  rebuilt = stock.rebuild([cook(0, 3), cook(20, 1), sale(30, 1), discard(90, 3), cook(100, 1)], 60)
  expect overstays(rebuilt, 200)
    == [Overstay { from: 60, to: 90, pieces: 3 }, Overstay { from: 160, to: 200, pieces: 1 }]
}

test "a piece that's thrown out at its holding time didn't stay too long" {
  expect overstays(stock.rebuild([cook(0, 1), discard(60, 1)], 60), 200) == []
}

test "a missing piece may have left at any time since the count before" {
  expect overstays(stock.rebuild([cook(0, 2), count(200, 0)], 60), 200) == []
  expect overstays(stock.rebuild([cook(0, 3), count(90, 3), count(200, 1)], 60), 200)
    == [Overstay { from: 60, to: 200, pieces: 3 }]
  expect overstays(stock.rebuild([cook(0, 3), count(90, 3), count(200, 0)], 60), 200)
    == [Overstay { from: 60, to: 90, pieces: 3 }]
}

test "a piece can't have gone missing while a later sale needed it" {
  records = [cook(0, 3), sale(100, 2), cook(110, 5), count(120, 1)]
  expect overstays(stock.rebuild(records, 60), 120) == [Overstay { from: 60, to: 100, pieces: 2 }]
}

test "an overstay is reported just when every story has one" (seed: u64, hold: SmallHold) {
  records = each(model.logs(seed))
  periods = overstays(stock.rebuild(records, hold), model.last_time)
  stories = model.stories_with_any_timing(records)
  too_old = List.filled_by(model.last_time + 1, time => {
    model.least(
      stories,
      story => story.count(piece => piece.cooked_at + hold < time <= piece.left_at),
    )
  })

  for time, count in too_old {
    expect periods.count(period => period.from < time <= period.to) == Int(count > 0)
  }

  for period in periods {
    expect too_old[period.from + 1..period.to + 1].max() == period.pieces
  }
}
