// One wet season, a week at a time. The pod works at the waterline that the player was shown, and
// only then does the river move.
import random
import ./ledger { Ledger, Place, Stash, Tree, Wedges }
import ./loot { Loot }
import ./odds { Roll, Tenths }
import ./pod { Dolphin, Task }
import ./prediction { Prediction }
import ./river { Channel, Height, River, Weather }

// Every week uses the same number of rolls, so a seed gives the same river whatever the pod does.
pub data Luck { weather: Weather, pinches: [Roll; pod.size] }

pub fn Luck.draw(edit rng: random.Rng) -> Luck {
  var pinches: [Roll; pod.size] = [0; pod.size]
  for edit face in pinches { face = odds.roll(edit rng) }
  Luck { weather: Weather.draw(edit rng), pinches }
}

pub const full_larder = 10
pub type Larder = Int where 0 <= it <= full_larder

// From this height the fish scatter through the forest, and are harder to catch.
pub const scattering_height = 7

// Why the rules turn down a line that was understood.
pub type Refusal =
  | too_hungry
  | in_a_pond(Dolphin)
  | channel_is_closed(Tree, Channel)
  | not_in_camp(Loot)
  | not_in_hoard(Loot)
  | not_at_waterline(Loot)
  | fork_is_taken(Tree, Loot)
  | spoken_for(Loot, Dolphin)
  | nobody_is_free
  | forest_is_dry
  | nothing_to_wait_for

pub type Event =
  | pinched(Dolphin, Loot)
  | fumbled(Dolphin, Loot)
  | wedged(Dolphin, Loot, Tree)
  | fetched(Dolphin, Loot)
  | floated(Loot)
  | closed(Channel)
  | stranded(Dolphin, Channel)
  | went_hungry

pub type Season {
  pub readonly river: River,
  pub readonly ledger: Ledger,
  pub readonly prediction: Prediction?,  // What the surveyor said that this flood would leave.
  pub readonly week: Int = 1,
  pub readonly jumpiness: Size = 0,  // How many dolphins raided the camp last week.
  pub readonly larder: Larder = 4,
  pub readonly is_hungry: Bool = false,
  orders: [Task?; pod.size] = [none; pod.size],
  ponds: [Channel?; pod.size] = [none; pod.size],
}
  // Every order that was accepted can be carried out, whichever dolphin goes first.
  claim every at in 0..pod.size { is_possible(@orders[at] else :fish, @ledger, @river.level) }
  claim every a in 0..pod.size {
    every b in 0..pod.size {
      a == b or not clash(@orders[a] else :fish, @orders[b] else :fish)
    }
  }

spec fn is_possible(task: Task, ledger: Ledger, level: Height) -> Bool {
  match task {
    :fish => true
    :pinch(item) => ledger.place(item) == :camp
    :wedge(item, tree) => ledger.place(item) == :hoard and ledger.is_free(tree, level)
    :fetch(item) => ledger.place(item) is :wedged(stash) and stash.height == level
  }
}

spec fn clash(a: Task, b: Task) -> Bool {
  (a.item() is some(item) and b.item() == item)
    or (a is :wedge(_, tree) and b is :wedge(_, other) and tree == other)
}

// These two are kept apart from `route`, to check it.
spec fn tree_behind(channel: Channel) -> Tree {
  match channel {
    :sleeve => :rubber
    :needle => :kapok
  }
}

spec fn is_trip_to(tree: Tree, task: Task, ledger: Ledger) -> Bool {
  (task is :wedge(_, chosen) and chosen == tree)
    or (task is :fetch(item) and ledger.place(item) is :wedged(stash) and stash.tree == tree)
}

pub fn Season.new(
  take water: River,
  take ledger: Ledger,
  prediction: Prediction? = none,
) -> Season {
  Season { river: water, ledger, prediction }
}

// Whether the prediction would be true if the forest drained now.
pub fn Season.proves_him_right(self) -> Bool {
  @prediction is some(predicted) and predicted.is_shown_by(@ledger.fresh_wedges())
}

// What this dolphin was last told to do this week, which may be to fish.
pub fn Season.order(self, dolphin: Dolphin) -> Task? { @orders[Int(dolphin)] }

// What it will do, since anyone without an order fishes too.
pub fn Season.task(self, dolphin: Dolphin) -> Task { @order(dolphin) else :fish }

// The channel that closed behind this dolphin, if one did.
pub fn Season.pond(self, dolphin: Dolphin) -> Channel? { @ponds[Int(dolphin)] }

pub fn Season.sulkers(self) -> List<Dolphin> {
  Dolphin.all.filter(dolphin => @pond(dolphin) is not none)
}

fn Season.tree_for(self, task: Task) -> Tree? {
  match task {
    :fish | :pinch(_) => none
    :wedge(_, tree) => tree
    :fetch(item) => if @ledger.place(item) is :wedged(stash) { stash.tree } else { none }
  }
}

// The channel that a dolphin has to swim through to do this.
pub fn Season.route(self, task: Task) -> Channel? { (try @tree_for(task)).channel }

// The chance that this task ends in a pond, or none if it's safe.
pub fn Season.risk(self, task: Task) -> Tenths? { @river.warning(try @route(task)) }

// What a dolphin catches in a week, before any talent of its own.
pub fn Season.usual_catch(self) -> Int {
  if @river.level < scattering_height { 2 } else { 1 }
}

// The fish that this week's orders would leave over. It's negative if someone would go without.
// A dolphin in a pond feeds itself.
pub fn Season.fish_after_supper(self) -> Int {
  var fish: Int = @larder
  for dolphin in Dolphin.all {
    if @pond(dolphin) is not none { continue }
    if @task(dolphin) == :fish { fish += @usual_catch() + dolphin.extra_fish }
    fish -= 1
  }

  fish
}

// The fresh wedges that this week's orders would leave. No die has a say, since a wedge or a fetch
// always works, and the river only floats old stashes.
fn Season.planned_wedges(self) -> Wedges {
  claim every item: Loot {
    if @is_left_alone(item) { result[Int(item)] == @ledger.fresh_wedges()[Int(item)] }
  }

  claim every dolphin: Dolphin {
    match @task(dolphin) {
      :fish => true
      :pinch(item) | :fetch(item) => result[Int(item)] is none
      :wedge(item, tree) => result[Int(item)]
        == Stash { tree, height: @river.level, has_flourish: dolphin.has_flourish }
    }
  }

  var fresh = @ledger.fresh_wedges()
  for dolphin in Dolphin.all {
    match @task(dolphin) {
      :wedge(item, tree) => fresh[Int(item)] = Stash.fresh(tree, @river, dolphin.has_flourish)
      :fetch(item) => fresh[Int(item)] = none
      :fish | :pinch(_) => {}
    }
  }

  fresh
}

// Whether the prediction will be true once this week is played.
pub fn Season.orders_prove_him_right(self) -> Bool {
  @prediction is some(predicted) and predicted.is_shown_by(@planned_wedges())
}

pub fn Season.chance_to_pinch(self, dolphin: Dolphin, item: Loot) -> Tenths {
  (item.ease + dolphin.knack - @jumpiness).clamp(0, 10)
}

// Why this dolphin can't be given this task in place of the one that it has.
pub fn Season.refusal(self, dolphin: Dolphin, task: Task) -> Refusal? {
  if @pond(dolphin) is not none { return :in_a_pond(dolphin) }
  if @is_hungry and task != :fish { return :too_hungry }
  if @tree_for(task) is some(tree)
      and tree.channel is some(channel)
      and not @river.is_open(channel) {
    return :channel_is_closed(tree, channel)
  }

  item = try task.item()
  match task {
    :pinch(_) if @ledger.place(item) != :camp => return :not_in_camp(item)
    :wedge(_, _) if @ledger.place(item) != :hoard => return :not_in_hoard(item)
    :wedge(_, tree) => if @ledger.occupant(tree, @river.level) is some(occupant) {
      return :fork_is_taken(tree, occupant)
    }
    :fetch(_) if not @is_at_waterline(item) => return :not_at_waterline(item)
    else => {}
  }

  for other in Dolphin.all {
    if other == dolphin { continue }
    if @task(other).item() == item { return :spoken_for(item, other) }
    if task is :wedge(_, tree) and @task(other) is :wedge(rival, same) and same == tree {
      return :fork_is_taken(tree, rival)
    }
  }

  none
}

fn Season.is_at_waterline(self, item: Loot) -> Bool {
  @ledger.place(item) is :wedged(stash) and stash.height == @river.level
}

// Whether the river may rise this week, and would then take this from its tree.
pub fn Season.would_float(self, item: Loot) -> Bool {
  claim if result { @river.chance_of_rise() > 0 }

  :rising(signs) = @river.stage else return false
  :wedged(stash) = @ledger.place(item) else return false
  @river.chance_of_rise() > 0 and stash.is_old and stash.height < @river.level + signs.thunder.lift
}

// The rules of an order, which `refusal` has to match in both directions.
spec fn Season.allows(self, dolphin: Dolphin, task: Task) -> Bool {
  @pond(dolphin) is none
    and (task == :fish or not @is_hungry)
    and is_possible(task, @ledger, @river.level)
    and Channel.all.all(
      way => @river.is_open(way) or not is_trip_to(tree_behind(way), task, @ledger)
    )
    and Dolphin.all.all(other => other == dolphin or not clash(task, @task(other)))
}

// Nothing moves until the week is played, so an order can be changed freely.
pub fn Season.assign(edit self, dolphin: Dolphin, task: Task) {
  claim identical(self, Season { ..old self, orders: @orders })
  claim succeeds == (old self).allows(dolphin, task)
  claim if fails { @orders == old @orders } else { @order(dolphin) == task }
  claim every other: Dolphin { other == dolphin or @order(other) == (old self).order(other) }

  if @refusal(dolphin, task) is some(reason) { fail reason }
  @orders[Int(dolphin)] = task
}

// Whatever went into a tree or came out of one did so at this height.
spec fn moved_at(level: Height, before: Place, after: Place) -> Bool {
  before == after
    or ((if before is :wedged(stash) { stash.height == level })
      and (if after is :wedged(stash) { stash.height == level }))
}

// The old triumph was under this much water.
spec fn drowned(level: Height, before: Place) -> Bool {
  before is :wedged(stash) and stash.is_old and stash.height < level
}

spec fn Season.is_left_alone(self, item: Loot) -> Bool {
  every at in 0..pod.size { (@orders[at] else :fish).item() != item }
}

// The ledger shows this dolphin's order as done, with a pinch settled by this face.
spec fn Season.is_done(self, dolphin: Dolphin, face: Roll, after: Ledger) -> Bool {
  match @task(dolphin) {
    :fish => true
    :pinch(item) => after.place(item)
      == if odds.comes_good(@chance_to_pinch(dolphin, item), face) { :hoard } else { :camp }
    :wedge(item, tree) => after.place(item)
      == :wedged(Stash { tree, height: @river.level, has_flourish: dolphin.has_flourish })
    :fetch(item) => after.place(item) == :hoard
  }
}

// A claim can't call a method that edits, so this runs `flow` on a copy for it to compare with.
spec fn river_after_week(start: River, weather: Weather) -> River {
  var water = start
  water.flow(weather)
  water
}

// Each thing was either left alone, or was in an order that has been done.
proof fn plan_comes_true(start: Season, luck: Luck, level: Height, after: Ledger) {
  require every dolphin: Dolphin { start.is_done(dolphin, luck.pinches[Int(dolphin)], after) }
  require every item: Loot {
    if start.is_left_alone(item) {
      after.place(item)
        == if drowned(level, start.ledger.place(item)) { :adrift } else { start.ledger.place(item) }
    }
  }

  claim after.fresh_wedges() == start.planned_wedges()

  prove every item: Loot {
    after.fresh_wedges()[Int(item)] == start.planned_wedges()[Int(item)]
  }
}

pub fn Season.play_week(edit self, luck: Luck) -> List<Event> {
  // The river moves once, so its own claims hold of the week.
  claim @river == river_after_week(old @river, luck.weather)
  claim @week == old @week + 1

  // Every order is carried out, each raider rolls its own die, and no order lasts into next week.
  claim every dolphin: Dolphin {
    (old self).is_done(dolphin, luck.pinches[Int(dolphin)], @ledger) and @order(dolphin) is none
  }

  claim every item: Loot {
    moved_at(old @river.level, (old @ledger).place(item), @ledger.place(item))
      or (drowned(@river.level, (old @ledger).place(item)) and @ledger.place(item) == :adrift)
  }

  // Nothing that the pod was told to leave alone moves, unless the river takes it.
  claim every item: Loot {
    if (old self).is_left_alone(item) {
      spec was = (old @ledger).place(item)
      @ledger.place(item) == if drowned(@river.level, was) { :adrift } else { was }
    }
  }

  // A rise takes just what the player was told that it would.
  claim every item: Loot {
    if @river.level > old @river.level and (old self).is_left_alone(item) {
      (@ledger.place(item) != (old @ledger).place(item)) == (old self).would_float(item)
    }
  }

  // Whatever the dice do, the week leaves the prediction as the plan said that it would.
  claim @prediction == old @prediction
  claim @ledger.fresh_wedges() == (old self).planned_wedges()
  claim @proves_him_right() == (old self).orders_prove_him_right()

  // A week of fishing always ends a hunger, so the pod can't be stuck in one.
  claim if Dolphin.all.all(dolphin => (old self).task(dolphin) == :fish) { not @is_hungry }

  // A dolphin is stranded at exactly the odds that its order was given, and at no other time.
  claim every dolphin: Dolphin {
    (@pond(dolphin) is not none)
      == ((old self).pond(dolphin) is not none
        or ((old self).risk((old self).task(dolphin)) is some(risk)
          and odds.goes_wrong(risk, luck.weather.current)))
  }

  // Nobody lands in a pond unless it was sent behind a channel that warned, and then closed.
  claim every dolphin: Dolphin {
    @pond(dolphin) == (old self).pond(dolphin)
      or (@pond(dolphin) is some(channel)
        and is_trip_to(tree_behind(channel), (old self).task(dolphin), old @ledger)
        and (old @river).warning(channel) is not none
        and not @river.is_open(channel))
  }

  start = self
  var events = List<Event>()
  for at, dolphin in Dolphin.all {
    invariant every item: Loot {
      if start.is_left_alone(item) {
        @is_left_alone(item) and @ledger.place(item) == start.ledger.place(item)
      }
    }

    invariant every done in 0..at { @orders[done] is none }
    invariant every waiting in at..pod.size { @orders[waiting] == start.orders[waiting] }
    invariant every done: Dolphin {
      if Int(done) < at { start.is_done(done, luck.pinches[Int(done)], @ledger) }
    }

    invariant every item: Loot {
      moved_at(@river.level, (old @ledger).place(item), @ledger.place(item))
    }

    if @carry_out(dolphin, luck.pinches[Int(dolphin)]) is some(event) { events.push(event) }
  }

  @river.flow(luck.weather)
  for channel in Channel.all {
    if @river.has_closed_since(start.river, channel) { events.push(:closed(channel)) }
  }

  for at, edit pond in @ponds {
    dolphin = Dolphin.all[at]
    if start.route(start.task(dolphin)) is some(channel)
        and @river.has_closed_since(start.river, channel) {
      pond = channel
      events.push(:stranded(dolphin, channel))
    }
  }

  before = @ledger
  @ledger.float_loose(@river)
  for item in Loot.all {
    if @ledger.place(item) != before.place(item) { events.push(:floated(item)) }
  }

  fish = start.fish_after_supper()
  @larder = fish.clamp(0, full_larder)
  @is_hungry = fish < 0
  if @is_hungry { events.push(:went_hungry) }

  @jumpiness = start.orders.count(order => order is some(:pinch(_)))
  @week += 1
  proof plan_comes_true(start, luck, @river.level, @ledger)
  events
}

fn Season.carry_out(edit self, dolphin: Dolphin, face: Roll) -> Event? {
  claim identical(self, Season { ..old self, ledger: @ledger, orders: @orders })
  claim every other: Dolphin {
    @order(other) == if other == dolphin { none } else { (old self).order(other) }
  }

  claim every item: Loot {
    moved_at(@river.level, (old @ledger).place(item), @ledger.place(item))
  }

  claim every item: Loot {
    (old self).task(dolphin).item() == item or @ledger.place(item) == (old @ledger).place(item)
  }

  claim (old self).is_done(dolphin, face, @ledger)

  match @orders[Int(dolphin)].take() else :fish {
    :fish => none
    :pinch(item) if odds.comes_good(@chance_to_pinch(dolphin, item), face) => {
      @ledger.pinch(item)
      :pinched(dolphin, item)
    }
    :pinch(item) => :fumbled(dolphin, item)
    :wedge(item, tree) => {
      @ledger.wedge(item, tree, @river, dolphin.has_flourish)
      :wedged(dolphin, item, tree)
    }
    :fetch(item) => {
      @ledger.fetch(item, @river)
      :fetched(dolphin, item)
    }
  }
}
