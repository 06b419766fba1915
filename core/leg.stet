// Plans the leg of a route that leads to one waypoint, as a scene whose only target is that
// waypoint.

import ./distances { Distances }
import ./scene { Scene }
import ./space { Region, Space }

// Returns none if there's no way from the scene's origin to the waypoint.
pub fn leg_to(waypoint: Region, scene: Scene) -> Scene? {
  leg = Scene { ..scene, obstacles: scene.obstacles + scene.targets, targets: [waypoint] }
  if distance_to(waypoint, leg) is none { none } else { leg }
}

fn distance_to(region: Region, scene: Scene) -> Int? {
  Distances.new(Space.new(scene.size, scene.obstacles), scene.origin).to(region)
}
