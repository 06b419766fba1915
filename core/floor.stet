// Switches off the lights that are too dim to be worth their shadows.

import ./rig { Light }

pub spec fn are_in_order(lights: [Light]) -> Bool {
  every at in 0..lights.size {
    every earlier in 0..at { lights[earlier].id < lights[at].id }
  }
}

// Whether a light reaches the floor, or else is the first of the frame's brightest.
pub spec fn stays_on(light: Light, lights: [Light], floor: Int) -> Bool {
  light.brightness >= floor or every other in lights {
    other.brightness < light.brightness
      or (other.brightness == light.brightness and light.id <= other.id)
  }
}

// Whether `heir` is the nearest to `dim` of the lights that stay on, or the first of the nearest.
pub spec fn is_nearest(heir: Light, dim: Light, lights: [Light], floor: Int) -> Bool {
  every other in lights {
    if stays_on(other, lights, floor) {
      gap(heir, dim) < gap(other, dim)
        or (gap(heir, dim) == gap(other, dim) and heir.id <= other.id)
    }
  }
}

spec fn gap(a: Light, b: Light) -> Int {
  (x, y, z) =
    (a.position.x - b.position.x, a.position.y - b.position.y, a.position.z - b.position.z)
  x * x + y * y + z * z
}

// The brightness that `heir` takes over from another light.
pub spec fn taken_over(heir: Light, other: Light, lights: [Light], floor: Int) -> Int {
  if not stays_on(other, lights, floor) and is_nearest(heir, other, lights, floor) {
    other.brightness
  } else {
    0
  }
}

// Whether `floored` has just the lights that stay on, each in its place and brighter by just the
// dim ones that it's nearest to.
pub spec fn keeps_to_floor(floored: [Light], lights: [Light], floor: Int) -> Bool {
  kept = lights.filter(light => stays_on(light, lights, floor))
  floored.size == kept.size and every at, light in kept {
    floored[at].id == light.id
      and floored[at].position == light.position
      and floored[at].brightness
        == light.brightness + lights.sum(other => taken_over(light, other, lights, floor))
  }
}

// A light that reaches the floor stays on, in its place, and is no dimmer for it.
pub proof fn bright_lights_stay(floored: [Light], lights: [Light], floor: Int) {
  require keeps_to_floor(floored, lights, floor)
  require every light in lights { light.brightness > 0 }

  claim every light in lights {
    if light.brightness >= floor { is_still_on(light, floored) }
  }
}

pub spec fn is_still_on(light: Light, floored: [Light]) -> Bool {
  any twin in floored {
    twin.id == light.id and twin.position == light.position and twin.brightness >= light.brightness
  }
}

// Returns the lights that stay on, each with the brightness of the dim ones that it's nearest to.
// If none reaches the floor, the brightest stays on anyway, so that the frame's light isn't lost.
pub fn switch_off_dim(take lights: List<Light>, floor: u32) -> List<Light> {
  proved require are_in_order(lights)
  proved require every light in lights { light.brightness > 0 }

  claim keeps_to_floor(result, old lights, floor)
  claim are_in_order(result)
  claim result.sum(light => light.brightness) == (old lights).sum(light => light.brightness)
  claim every light in result { light.brightness > 0 }
  claim result.size <= 1 or every light in result { light.brightness >= floor }
  claim if floor <= 1 { result == old lights }

  if lights.all(light => light.brightness >= floor) { return lights }

  brightest = lights.max_by(light => light.brightness) else panic("there's a dim light")
  if brightest.brightness < floor {
    return [Light { ..brightest, brightness: lights.sum(light => light.brightness) }]
  }

  var kept = lights.filter(light => light.brightness >= floor)
  spec own = kept
  prove every light in lights {
    stays_on(light, lights, floor) == (light.brightness >= floor)
  }

  prove own == lights.filter(light => stays_on(light, lights, floor))
  prove are_in_order(own)

  for done, light in lights {
    invariant kept.size == own.size
    invariant every at, heir in own {
      kept[at].id == heir.id and kept[at].position == heir.position
    }

    invariant every at, heir in own {
      kept[at].brightness
        == heir.brightness + lights[..done].sum(other => taken_over(heir, other, lights, floor))
    }

    invariant kept.sum(each => each.brightness)
      == own.sum(each => each.brightness)
        + lights[..done].sum(each => if each.brightness < floor { each.brightness } else { 0 })

    if light.brightness < floor {
      nearest = kept.find_min_by(other => other.position.distance_squared(light.position))
        else panic("the brightest is on")
      prove is_nearest(own[nearest], light, lights, floor)
      prove every at, heir in own { is_nearest(heir, light, lights, floor) == (at == nearest) }
      kept[nearest].brightness += light.brightness
    }
  }

  kept
}
