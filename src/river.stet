// One year's flood. The signs are drawn first, and the river then obeys the odds that they give,
// so there's no secret crest for them to be wrong about.
import random
import ./odds { Roll, Tenths }

pub const top = 15

// Metres above the forest floor.
pub type Height = Int where 0 <= it <= top

pub type Ants = stampeding | marching | dithering | descending | picnicking

pub table Thunder | lift: Int {
  silent          | 1
  muttering       | 1
  booming         | 2
}

pub data Signs { ants: Ants, thunder: Thunder }

pub table chance_of_rise(ants: Ants, thunder: Thunder) -> Tenths {
  :stampeding | _          => 10
  :marching   | :booming   => 9
  :marching   | :muttering => 8
  :marching   | :silent    => 7
  :dithering  | :booming   => 6
  :dithering  | :muttering => 5
  :dithering  | :silent    => 4
  :descending | :booming   => 3
  :descending | :muttering => 2
  :descending | :silent    => 1
  :picnicking | _          => 0
}

// The signs mean what they seem to: busier ants always give better odds, whatever the thunder, and
// louder thunder never gives worse odds or a smaller rise.
pub proof fn signs_point_the_right_way(a: Signs, b: Signs) {
  claim if Int(a.ants) < Int(b.ants) {
    chance_of_rise(a.ants, a.thunder) > chance_of_rise(b.ants, b.thunder)
  }

  claim if a.ants == b.ants and Int(a.thunder) > Int(b.thunder) {
    chance_of_rise(a.ants, a.thunder) >= chance_of_rise(b.ants, b.thunder)
      and a.thunder.lift >= b.thunder.lift
  }
}

// After the crest, the pod gets one week of each of `turned` and `draining`.
pub type Stage = rising(Signs) | turned | draining | dry

// The ways into the deep forest, which driftwood chokes once the water starts to fall. A channel's
// `width` is how many tenths safer it is than the bare chance that the river turns.
pub table Channel | title: Str   | width: Tenths | risk_once_turned: Tenths {
  sleeve          | "the Sleeve" | 6             | 4
  needle          | "the Needle" | 1             | 7
}

// The luck that a week's river needs. `current` moves it and closes its channels, and the others
// choose the next signs.
pub data Weather { current: Roll, ants: Roll, thunder: Roll }

pub fn Weather.draw(edit rng: random.Rng) -> Weather {
  Weather { current: odds.roll(edit rng), ants: odds.roll(edit rng), thunder: odds.roll(edit rng) }
}

// Every flood gets at least this high, so that there's time to pinch something.
const lowest_crest = 5

pub type River {
  pub readonly level: Height,
  pub readonly crest: Height,  // The highest that it has been this year.
  pub readonly stage: Stage,
  closed: [Bool; 2] = [false; 2],  // By Channel.
  swell: Height,                   // About where the ants lose interest. The player never sees it.
}
  claim @level <= @crest
  claim @stage is :rising(_) or @crest >= lowest_crest
  claim match @stage {
    :rising(signs) => @level >= 1
      and @level == @crest
      and (@level >= lowest_crest or signs.ants == :stampeding)
      and (@level + 2 <= top or signs.ants == :picnicking)
    :turned => @level >= lowest_crest - 1
    :draining => @level >= 1
    :dry => @level == 0
  }

pub fn River.new(swell: Height, weather: Weather) -> River {
  claim result.level == 1 and result.stage is :rising(_)
  claim every channel: Channel { result.is_open(channel) and result.warning(channel) is none }

  River { level: 1, crest: 1, stage: :rising(read_signs(1, swell, weather)), swell }
}

fn read_signs(level: Height, swell: Height, weather: Weather) -> Signs {
  whim = if weather.ants < 3 { -1 } else if weather.ants < 7 { 0 } else { 1 }
  room = swell - level + whim
  ants: Ants = if level + 2 > top {
    :picnicking
  } else if level < lowest_crest or room >= 4 {
    :stampeding
  } else if room >= 2 {
    :marching
  } else if room >= 0 {
    :dithering
  } else {
    :descending
  }

  thunder: Thunder = match weather.thunder {
    0..=2 => :silent
    3..=5 => :muttering
    else => :booming
  }

  Signs { ants, thunder }
}

// The chance that the water will be higher next week.
pub fn River.chance_of_rise(self) -> Tenths {
  if @stage is :rising(signs) { chance_of_rise(signs.ants, signs.thunder) } else { 0 }
}

pub fn River.is_rising_toward(self, height: Height) -> Bool {
  @chance_of_rise() > 0 and @level < height
}

pub fn River.is_open(self, channel: Channel) -> Bool { not @closed[Int(channel)] }

pub fn River.has_closed_since(self, earlier: River, channel: Channel) -> Bool {
  earlier.is_open(channel) and not @is_open(channel)
}

// The chance that an open channel closes at the end of this week, or none if it gives no warning.
pub fn River.warning(self, channel: Channel) -> Tenths? {
  claim if result is some(risk) { risk > 0 and @is_open(channel) }

  risk = match @stage {
    :rising(_) => 10 - @chance_of_rise() - channel.width
    :turned => channel.risk_once_turned
    :draining | :dry => 10
  }

  if @is_open(channel) and risk > 0 { risk } else { none }
}

pub fn River.flow(edit self, weather: Weather) {
  claim (@level > old @level) == odds.comes_good((old self).chance_of_rise(), weather.current)
  claim if old @stage is :rising(signs) and @level > old @level {
    @level == old @level + signs.thunder.lift
  }

  claim @crest == max(old @crest, @level)

  // Once it fails to rise it never climbs again, and the weeks that are left are certain.
  claim match old @stage {
    :rising(_) if @level > old @level => @stage is :rising(_)
    :rising(_) => @stage == :turned and @level == old @level - 1
    :turned => @stage == :draining and @level == old @level - 2
    :draining | :dry => @stage == :dry
  }

  // A channel closes at exactly the odds of its warning, so never without one, and never while the
  // water is still climbing.
  claim every channel: Channel {
    @is_open(channel) == match (old self).warning(channel) {
      some(risk) => not odds.goes_wrong(risk, weather.current)
      none => (old self).is_open(channel)
    }
  }

  claim if @level > old @level { @closed == old @closed }

  for channel in Channel.all {
    if @warning(channel) is some(risk) and odds.goes_wrong(risk, weather.current) {
      @closed[Int(channel)] = true
    }
  }

  match @stage {
    :rising(signs) if odds.comes_good(@chance_of_rise(), weather.current) => {
      @level += signs.thunder.lift
      @crest = @level
      @stage = :rising(read_signs(@level, @swell, weather))
    }
    :rising(_) => {
      @level -= 1
      @stage = :turned
    }
    :turned => {
      @level -= 2
      @stage = :draining
    }
    :draining | :dry => {
      @level = 0
      @stage = :dry
    }
  }
}
