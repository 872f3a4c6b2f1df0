const wet = Weather { current: 0, ants: 5, thunder: 9 }
const parched = Weather { current: 9, ants: 5, thunder: 0 }

fn levels(swell: Height, weather: Weather) -> List<Int> {
  var river = River.new(swell, weather), seen = List<Int>()
  while river.stage is not :dry {
    seen.push(river.level)
    river.flow(weather)
  }

  seen
}

test "the unluckiest flood still reaches the branches, and then drains in two weeks" {
  expect levels(0, parched) == [1, 2, 3, 4, 5, 4, 2]
}

test "the luckiest flood stops at the treetops" {
  expect levels(top, wet) == [1, 3, 5, 7, 9, 11, 13, 15, 14, 12]
}

test "over many floods, the river rises as often as the signs say" {
  var rng = random.new(7), weeks = [0; 11], rises = [0; 11]
  for _ in 0..20_000 {
    var river = River.new(rng.between(6, 13), Weather.draw(edit rng))
    while river.stage is :rising(_) {
      chance = river.chance_of_rise()
      before = river.level
      river.flow(Weather.draw(edit rng))
      weeks[chance] += 1
      if river.level > before { rises[chance] += 1 }
    }
  }

  for chance in 0..=10 {
    expect weeks[chance] >= 500
    expect (100 * rises[chance] / weeks[chance] - 10 * chance).abs() <= 3
  }
}

test "the Needle warns first, and both channels warn as the forest drains" {
  var river = River.new(6, parched), warnings = List<(Int, Int)>()
  while river.stage is not :dry {
    warnings.push((river.warning(:sleeve) else 0, river.warning(:needle) else 0))
    river.flow(Weather { ..parched, current: if river.level == 6 { 4 } else { 0 } })
  }

  expect warnings == [(0, 0), (0, 0), (0, 0), (0, 0), (0, 5), (0, 5), (4, 7), (10, 10)]
  expect not river.is_open(:sleeve) and not river.is_open(:needle)
}

test "a channel that gave no warning is still open next week" (swell: Height, weeks: [Weather]) {
  var river = River.new(swell, wet)
  for weather in weeks {
    quiet = Channel.all.filter(channel => river.is_open(channel) and river.warning(channel) is none)
    river.flow(weather)
    expect quiet.all(channel => river.is_open(channel))
  }
}
