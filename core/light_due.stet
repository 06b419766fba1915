// The light that a bolt is due to give in a window of time, and the lemmas that add it up. It's all
// for claims, and none of it runs.

part of glow

// The light that the flashes give a segment in a window, which may cover many frames.
pub spec fn Portion.flashes_due(self, timing: Timing, window: Window) -> Int {
  timing.flashes.sum(flash => @pulse_of(flash, timing.travel_time).within(window))
}

// The same, for all of a bolt's segments.
pub spec fn flashes_due(portions: [Portion], timing: Timing, window: Window) -> Int {
  portions.sum(portion => portion.flashes_due(timing, window))
}

// Two windows that meet get just the light of the one that covers both.
pub proof fn flashes_join(portions: [Portion], timing: Timing, early: Window, late: Window) {
  require early.to == late.from

  spec both = Window { from: early.from, to: late.to }

  claim flashes_due(portions, timing, both)
    == flashes_due(portions, timing, early) + flashes_due(portions, timing, late)

  prove every portion in portions {
    portion.flashes_due(timing, both)
      == portion.flashes_due(timing, early) + portion.flashes_due(timing, late)
  }
}

// A window gets all of each flash that's within it, and none of one that doesn't touch it.
pub proof fn flashes_are_on_time(portions: [Portion], timing: Timing, window: Window) {
  require every amount: u32 {
    portions.sum(portion => portion.flashes.of(amount)) == amount
  }

  claim timing.flashes_within(window.from, window.to) <= flashes_due(portions, timing, window)
  claim flashes_due(portions, timing, window) <= timing.flashes_touching(window.from, window.to)

  sum_by_rows_or_columns(
    portions,
    timing.flashes,
    (portion, flash) => portion.pulse_of(flash, timing.travel_time).within(window),
    portion => portion.flashes_due(timing, window),
    flash => one_flash_due(portions, flash, timing.travel_time, window),
  )

  prove every flash in timing.flashes {
    due = one_flash_due(portions, flash, timing.travel_time, window)
    0 <= due <= flash.brightness
      and (if window.from <= flash.delay and flash.end(timing.travel_time) < window.to {
        due == flash.brightness
      })
      and (if window.to <= flash.delay or flash.end(timing.travel_time) < window.from { due == 0 })
  } by {
    one_flash_is_on_time(portions, flash, timing.travel_time, window)
  }
}

spec fn one_flash_due(portions: [Portion], flash: Flash, travel_time: u32, window: Window) -> Int {
  portions.sum(portion => portion.pulse_of(flash, travel_time).within(window))
}

proof fn one_flash_is_on_time(portions: [Portion], flash: Flash, travel_time: u32, window: Window) {
  spec due = one_flash_due(portions, flash, travel_time, window)
  spec all = portions.sum(portion => portion.flashes.of(flash.brightness))

  claim 0 <= due <= all
  claim if window.from <= flash.delay and flash.end(travel_time) < window.to { due == all }
  claim if window.to <= flash.delay or flash.end(travel_time) < window.from { due == 0 }
}

// The light that the leader gives a segment in a window. It takes nothing from the flashes.
pub spec fn glow_due(
  tree: Tree,
  portions: [Portion],
  id: Int,
  timing: Timing,
  window: Window,
) -> Int {
  portion = portions.get(id) else return 0
  birth = birth_due(tree, id, timing.growth_time)
  brightness = portion.leader.of(timing.leader_brightness)
  Pulse { start: birth, duration: timing.afterglow - birth, brightness }.within(window)
}

spec fn birth_due(tree: Tree, id: Int, growth_time: u32) -> Int {
  claim -Int(growth_time) <= result <= 0

  joint = tree.joints.get(id) else return 0
  rounds = tree.joints[tree.tip()].round
  if rounds == 0 { 0 } else { -((rounds - joint.round) * growth_time / rounds) }
}

// The light that the leader gives all of a bolt's segments in a window.
pub spec fn glows_due(tree: Tree, portions: [Portion], timing: Timing, window: Window) -> Int {
  range_list(0, portions.size).sum(id => glow_due(tree, portions, id, timing, window))
}

pub proof fn glows_join(
  tree: Tree,
  portions: [Portion],
  timing: Timing,
  early: Window,
  late: Window,
) {
  require early.to == late.from

  spec both = Window { from: early.from, to: late.to }

  claim glows_due(tree, portions, timing, both)
    == glows_due(tree, portions, timing, early) + glows_due(tree, portions, timing, late)

  prove every id in 0..portions.size {
    glow_due(tree, portions, id, timing, both)
      == glow_due(tree, portions, id, timing, early) + glow_due(tree, portions, id, timing, late)
  }
}

// A window that covers the growth and the afterglow gets every segment's whole share.
pub proof fn glows_add_up(tree: Tree, portions: [Portion], timing: Timing, window: Window) {
  claim if window.from <= -Int(timing.growth_time) and timing.afterglow < window.to {
    glows_due(tree, portions, timing, window)
      == portions.sum(portion => portion.leader.of(timing.leader_brightness))
  }

  prove if window.from <= -Int(timing.growth_time) and timing.afterglow < window.to {
    every id in 0..portions.size {
      glow_due(tree, portions, id, timing, window)
        == portions[id].leader.of(timing.leader_brightness)
    }
  }
}
