// How much light each segment of a bolt gives at any time. A segment has its last joint's id.

import ./growth { Growth }
import ./shares { Share, split, whole }
import ./timing { Flash, Pulse, Timing, Window }
import ./tree { Tree, leads_to }

// Each segment's share of the light. It depends on the bolt's shape, and not on its timing.
pub data Portion { leader: Share, flashes: Share }

pub fn portions_of(growth: Growth) -> List<Portion> {
  claim result.size == growth.tree.joints.size
  claim every id in 0..result.size {
    if not is_on_channel(growth, id) { result[id].flashes.is_empty() }
  }

  claim shares_out_all(result, growth)

  tree = growth.tree
  leader = split(leader_weights(tree))
  flashes = split(channel_weights(growth))
  portions =
    List.filled_by(tree.joints.size, id => Portion { leader: leader[id], flashes: flashes[id] })

  prove every amount: u32 {
    portions.sum(portion => portion.leader.of(amount)) == leader.sum(share => share.of(amount))
  }

  prove every amount: u32 {
    portions.sum(portion => portion.flashes.of(amount)) == flashes.sum(share => share.of(amount))
  }

  portions
}

// Whether the segments get all of the leader's light between them, and all of each flash's if the
// bolt struck. The origin has no segment, so it gets none.
pub spec fn shares_out_all(portions: [Portion], growth: Growth) -> Bool {
  has_segments = growth.tree.tip() > 0
  has_channel = has_segments and growth.outcome is :struck(_)
  portions.size > 0
    and portions[0].leader.is_empty()
    and portions[0].flashes.is_empty()
    and every amount: u32 {
      portions.sum(portion => portion.leader.of(amount)) == (if has_segments { amount } else { 0 })
        and portions.sum(portion => portion.flashes.of(amount))
          == (if has_channel { amount } else { 0 })
    }
}

// Whether a joint is on the path that reached a target.
pub spec fn is_on_channel(growth: Growth, id: Int) -> Bool {
  growth.outcome is :struck(_) and leads_to(growth.tree.joints, id, growth.tree.tip())
}

// A flash is equally bright all along the channel.
fn channel_weights(growth: Growth) -> List<Size> {
  claim result.size == growth.tree.joints.size and result[0] == 0
  claim every id in 1..result.size { (result[id] > 0) == is_on_channel(growth, id) }
  claim (result.sum() > 0) == (growth.outcome is :struck(_) and growth.tree.tip() > 0)

  tree = growth.tree
  has_struck = growth.outcome is :struck(_)
  is_on_path = tree.path_to_tip()
  List.filled_by(tree.joints.size, id => if has_struck and is_on_path[id] {
    tree.length(id)
  } else {
    0
  })
}

// A branch is brighter the more that it feeds, so it tapers toward its tips.
fn leader_weights(tree: Tree) -> List<Size> {
  claim result.size == tree.joints.size and result[0] == 0
  claim every id in 1..result.size { result[id] > 0 }
  claim (result.sum() > 0) == (tree.tip() > 0)

  var fed = List.filled(tree.joints.size, 1)
  for id in reverse 1..tree.joints.size {
    invariant every count in fed { count >= 1 }

    fed[tree.joints[id].parent] += fed[id]
  }

  List.filled_by(tree.joints.size, id => (tree.length(id).pow(2) * fed[id]).isqrt())
}

// Returns when a joint grows. The rounds are evenly spaced, and the last is on the cue.
pub fn birth_of(tree: Tree, id: Size, timing: Timing) -> Int {
  claim id < tree.joints.size and result == birth_due(tree, id, timing.growth_time)

  rounds = tree.joints[tree.tip()].round
  rounds_left = rounds - tree.joints[id].round
  if rounds_left == 0 { 0 } else { -(rounds_left * timing.growth_time / rounds) }
}

// A segment glows from its birth until the afterglow ends. So the whole bolt fades together, and a
// late segment, which has less time to give its light, makes a bright tip.
pub fn Portion.leader_light(self, birth: Int, timing: Timing, window: Window) -> Int {
  claim result >= 0

  brightness = @leader.of(timing.leader_brightness)
  Pulse { start: birth, duration: timing.afterglow - birth, brightness }.within(window)
}

pub fn Portion.flash_light(self, timing: Timing, window: Window) -> Int {
  claim result >= 0
  claim if @flashes.is_empty() { result == 0 }
  claim result == @flashes_due(timing, window)

  if @flashes.is_empty() { return 0 }

  timing.flashes.sum(flash => @pulse_of(flash, timing.travel_time).within(window))
}

// The shares lie along the channel from the origin to the target, so what's left of the scale is
// how far a flash has to travel.
fn Portion.pulse_of(self, flash: Flash, travel_time: u32) -> Pulse {
  claim never panics
  claim flash.delay <= result.start and result.start + result.duration <= flash.end(travel_time)
  claim result.brightness == @flashes.of(flash.brightness)

  Pulse {
    start: flash.delay + (whole - @flashes.to) * travel_time / whole,
    duration: flash.duration,
    brightness: @flashes.of(flash.brightness),
  }
}

// The light that the flashes give a segment in a window, which may cover many frames.
pub spec fn Portion.flashes_due(self, timing: Timing, window: Window) -> Int {
  timing.flashes.sum(flash => @pulse_of(flash, timing.travel_time).within(window))
}

// The same, for all of a bolt's segments.
pub spec fn flashes_due(portions: [Portion], timing: Timing, window: Window) -> Int {
  portions.sum(portion => portion.flashes_due(timing, window))
}

// Two windows that meet get just the light of the one that covers both.
pub proof fn flashes_join(portions: [Portion], timing: Timing, early: Window, late: Window) {
  require early.to == late.from

  spec both = Window { from: early.from, to: late.to }

  claim flashes_due(portions, timing, both)
    == flashes_due(portions, timing, early) + flashes_due(portions, timing, late)

  prove every portion in portions {
    portion.flashes_due(timing, both)
      == portion.flashes_due(timing, early) + portion.flashes_due(timing, late)
  }
}

// A window gets all of each flash that's within it, and none of one that doesn't touch it.
pub proof fn flashes_are_on_time(portions: [Portion], timing: Timing, window: Window) {
  require every amount: u32 {
    portions.sum(portion => portion.flashes.of(amount)) == amount
  }

  claim timing.flashes_within(window.from, window.to) <= flashes_due(portions, timing, window)
  claim flashes_due(portions, timing, window) <= timing.flashes_touching(window.from, window.to)

  sum_by_rows_or_columns(
    portions,
    timing.flashes,
    (portion, flash) => portion.pulse_of(flash, timing.travel_time).within(window),
    portion => portion.flashes_due(timing, window),
    flash => one_flash_due(portions, flash, timing.travel_time, window),
  )

  prove every flash in timing.flashes {
    due = one_flash_due(portions, flash, timing.travel_time, window)
    0 <= due <= flash.brightness
      and (if window.from <= flash.delay and flash.end(timing.travel_time) < window.to {
        due == flash.brightness
      })
      and (if window.to <= flash.delay or flash.end(timing.travel_time) < window.from { due == 0 })
  } by {
    one_flash_is_on_time(portions, flash, timing.travel_time, window)
  }
}

spec fn one_flash_due(portions: [Portion], flash: Flash, travel_time: u32, window: Window) -> Int {
  portions.sum(portion => portion.pulse_of(flash, travel_time).within(window))
}

proof fn one_flash_is_on_time(portions: [Portion], flash: Flash, travel_time: u32, window: Window) {
  spec due = one_flash_due(portions, flash, travel_time, window)
  spec all = portions.sum(portion => portion.flashes.of(flash.brightness))

  claim 0 <= due <= all
  claim if window.from <= flash.delay and flash.end(travel_time) < window.to { due == all }
  claim if window.to <= flash.delay or flash.end(travel_time) < window.from { due == 0 }
}

// The light that the leader gives a segment in a window. It takes nothing from the flashes.
pub spec fn glow_due(
  tree: Tree,
  portions: [Portion],
  id: Int,
  timing: Timing,
  window: Window,
) -> Int {
  portion = portions.get(id) else return 0
  birth = birth_due(tree, id, timing.growth_time)
  brightness = portion.leader.of(timing.leader_brightness)
  Pulse { start: birth, duration: timing.afterglow - birth, brightness }.within(window)
}

spec fn birth_due(tree: Tree, id: Int, growth_time: u32) -> Int {
  claim -Int(growth_time) <= result <= 0

  joint = tree.joints.get(id) else return 0
  rounds = tree.joints[tree.tip()].round
  if rounds == 0 { 0 } else { -((rounds - joint.round) * growth_time / rounds) }
}

// The same, for all of a bolt's segments.
pub spec fn glows_due(tree: Tree, portions: [Portion], timing: Timing, window: Window) -> Int {
  range_list(0, portions.size).sum(id => glow_due(tree, portions, id, timing, window))
}

pub proof fn glows_join(
  tree: Tree,
  portions: [Portion],
  timing: Timing,
  early: Window,
  late: Window,
) {
  require early.to == late.from

  spec both = Window { from: early.from, to: late.to }

  claim glows_due(tree, portions, timing, both)
    == glows_due(tree, portions, timing, early) + glows_due(tree, portions, timing, late)

  prove every id in 0..portions.size {
    glow_due(tree, portions, id, timing, both)
      == glow_due(tree, portions, id, timing, early) + glow_due(tree, portions, id, timing, late)
  }
}

// A window that covers the growth and the afterglow gets every segment's whole share.
pub proof fn glows_add_up(tree: Tree, portions: [Portion], timing: Timing, window: Window) {
  claim if window.from <= -Int(timing.growth_time) and timing.afterglow < window.to {
    glows_due(tree, portions, timing, window)
      == portions.sum(portion => portion.leader.of(timing.leader_brightness))
  }

  prove if window.from <= -Int(timing.growth_time) and timing.afterglow < window.to {
    every id in 0..portions.size {
      glow_due(tree, portions, id, timing, window)
        == portions[id].leader.of(timing.leader_brightness)
    }
  }
}
