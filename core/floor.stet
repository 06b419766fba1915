// Switches off the lights that are too dim to be worth their shadows.

import ./rig { Light }

// Returns the lights that stay on, each with the brightness of the dim ones that it's nearest to.
// If none reaches the floor, the brightest stays on anyway, so that the frame's light isn't lost.
pub fn switch_off_dim(take lights: List<Light>, floor: u32) -> List<Light> {
  if lights.all(light => light.brightness >= floor) { return lights }

  brightest = lights.max_by(light => light.brightness) else panic("there's a dim light")
  if brightest.brightness < floor {
    return [Light { ..brightest, brightness: lights.sum(light => light.brightness) }]
  }

  var kept = lights.filter(light => light.brightness >= floor)
  for light in lights {
    if light.brightness < floor {
      nearest = kept.find_min_by(other => other.position.distance_squared(light.position))
      kept[nearest else panic("the brightest is on")].brightness += light.brightness
    }
  }

  kept
}
