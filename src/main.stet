// Who Put That Up There: a game of river dolphins, borrowed kettles and high water.
import random
import ./river { Channel, River, Weather }

fn main() {
  var rng = random.new(Random.below(1_000_000))
  var flood = River.new(9, Weather.draw(edit rng))
  while flood.stage is not :dry {
    Console.print("{flood.level} m, and {flood.chance_of_rise()} in 10 that it climbs")
    for channel in Channel.all {
      if flood.warning(channel) is some(risk) { Console.print("  {channel.title}: {risk} in 10") }
    }

    flood.flow(Weather.draw(edit rng))
  }
}
