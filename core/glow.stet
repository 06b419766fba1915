// How much light each segment of a bolt gives at any time. A segment has its last joint's id.

part light_due

import ./growth { Growth }
import ./shares { Share, split, whole }
import ./timing { Flash, Pulse, Timing, Window }
import ./tree { Tree, leads_to }

// Each segment's share of the light. It depends on the bolt's shape, and not on its timing.
pub data Portion { leader: Share, flashes: Share }

pub fn portions_of(growth: Growth) -> List<Portion> {
  claim result.size == growth.tree.joints.size
  claim every id in 0..result.size {
    if not is_on_channel(growth, id) { result[id].flashes.is_empty() }
  }

  claim shares_out_all(result, growth)

  tree = growth.tree
  leader = split(leader_weights(tree))
  flashes = split(channel_weights(growth))
  portions =
    List.filled_by(tree.joints.size, id => Portion { leader: leader[id], flashes: flashes[id] })

  // Pairing up the two lists of shares changes neither total.
  prove every amount: u32 {
    portions.sum(portion => portion.leader.of(amount)) == leader.sum(share => share.of(amount))
  }

  prove every amount: u32 {
    portions.sum(portion => portion.flashes.of(amount)) == flashes.sum(share => share.of(amount))
  }

  portions
}

// Whether the segments get all of the leader's light between them, and all of each flash's if the
// bolt struck. The origin has no segment, so it gets none.
pub spec fn shares_out_all(portions: [Portion], growth: Growth) -> Bool {
  has_segments = growth.tree.tip() > 0
  has_channel = has_segments and growth.outcome is :struck(_)
  portions.size > 0
    and portions[0].leader.is_empty()
    and portions[0].flashes.is_empty()
    and every amount: u32 {
      portions.sum(portion => portion.leader.of(amount)) == (if has_segments { amount } else { 0 })
        and portions.sum(portion => portion.flashes.of(amount))
          == (if has_channel { amount } else { 0 })
    }
}

// Whether a joint is on the path that reached a target.
pub spec fn is_on_channel(growth: Growth, id: Int) -> Bool {
  growth.outcome is :struck(_) and leads_to(growth.tree.joints, id, growth.tree.tip())
}

// A flash is equally bright all along the channel.
fn channel_weights(growth: Growth) -> List<Size> {
  claim result.size == growth.tree.joints.size and result[0] == 0
  claim every id in 1..result.size { (result[id] > 0) == is_on_channel(growth, id) }
  claim (result.sum() > 0) == (growth.outcome is :struck(_) and growth.tree.tip() > 0)

  tree = growth.tree
  has_struck = growth.outcome is :struck(_)
  is_on_path = tree.path_to_tip()
  List.filled_by(tree.joints.size, id => if has_struck and is_on_path[id] {
    tree.length(id)
  } else {
    0
  })
}

// A branch is brighter the more that it feeds, so it tapers toward its tips.
fn leader_weights(tree: Tree) -> List<Size> {
  claim result.size == tree.joints.size and result[0] == 0
  claim every id in 1..result.size { result[id] > 0 }
  claim (result.sum() > 0) == (tree.tip() > 0)

  var fed = List.filled(tree.joints.size, 1)
  for id in reverse 1..tree.joints.size {
    invariant every count in fed { count >= 1 }

    fed[tree.joints[id].parent] += fed[id]
  }

  List.filled_by(tree.joints.size, id => (tree.length(id).pow(2) * fed[id]).isqrt())
}

// Returns when a joint grows. The rounds are evenly spaced, and the last is on the cue.
pub fn birth_of(tree: Tree, id: Size, timing: Timing) -> Int {
  claim id < tree.joints.size and result == birth_due(tree, id, timing.growth_time)

  rounds = tree.joints[tree.tip()].round
  rounds_left = rounds - tree.joints[id].round
  if rounds_left == 0 { 0 } else { -(rounds_left * timing.growth_time / rounds) }
}

// A segment glows from its birth until the afterglow ends. So the whole bolt fades together, and a
// late segment, which has less time to give its light, makes a bright tip.
pub fn Portion.leader_light(self, birth: Int, timing: Timing, window: Window) -> Int {
  claim result >= 0

  brightness = @leader.of(timing.leader_brightness)
  Pulse { start: birth, duration: timing.afterglow - birth, brightness }.within(window)
}

pub fn Portion.flash_light(self, timing: Timing, window: Window) -> Int {
  claim result >= 0
  claim if @flashes.is_empty() { result == 0 }
  claim result == @flashes_due(timing, window)

  if @flashes.is_empty() { return 0 }

  timing.flashes.sum(flash => @pulse_of(flash, timing.travel_time).within(window))
}

// The shares lie along the channel from the origin to the target, so what's left of the scale is
// how far a flash has to travel.
fn Portion.pulse_of(self, flash: Flash, travel_time: u32) -> Pulse {
  claim never panics
  claim flash.delay <= result.start and result.start + result.duration <= flash.end(travel_time)
  claim result.brightness == @flashes.of(flash.brightness)

  Pulse {
    start: flash.delay + (whole - @flashes.to) * travel_time / whole,
    duration: flash.duration,
    brightness: @flashes.of(flash.brightness),
  }
}
