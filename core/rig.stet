// The few lights that stand in for a bolt's many segments.
//
// The segments are grouped once, for the bolt's whole life, and each group gets one light. Grouping
// each frame afresh would fit it a little better, but the lights and their shadows would jump.

import math
import ./geometry { Point, passes_by }
import ./glow { Portion }
import ./segments { Segment }
import ./tree { Tree }

// A point light, in one frame.
pub data Light {
  // It's the same in every frame, and is less than the number of lights allowed.
  id: Size,
  // It's at the end of one of the segments that it stands for. It follows the growing bolt to its
  // place, and then stays there.
  position: Point,
  // The total brightness of the segments that it stands for. It's never 0.
  brightness: Int,
}

pub type Rig {
  pub readonly homes: List<Size>,  // For each light, the joint where it ends up.
  light_ids: List<Size>,           // For each segment's id, the light that stands for it.
}

// Starts with one group, and keeps splitting the one that a single light fits worst.
pub fn Rig.new(tree: Tree, portions: [Portion], max_lights: u32) -> Rig {
  require max_lights >= 1

  claim result.homes.size <= max_lights

  var light_ids = List.filled(tree.joints.size, Size(0))
  if tree.tip() == 0 { return Rig { homes: [], light_ids } }

  members = List.filled_by(tree.tip(), at => Member.new(tree, at + 1, portions[at + 1]))
  var groups: List<Group> = [Group.new(members)]
  while groups.size < min(Int(max_lights), tree.tip()) {
    worst = groups.find_max_by(group => group.error()) else panic("there's a group")
    (low, high) = groups[worst].halves()
    groups[worst] = low
    groups.push(high)
  }

  for light_id, group in groups {
    for member in group.members { light_ids[member.id] = light_id }
  }

  Rig { homes: groups.map(group => group.home()), light_ids }
}

// Whether a light is at the end of one of its own segments, and as bright as they are together.
pub spec fn Rig.stands_in(self, light: Light, tree: Tree, segments: [Segment]) -> Bool {
  light.brightness == @brightness_of(light.id, segments) and any id in 1..tree.joints.size {
    @light_ids.get(id) == light.id and light.position == tree.joints[id].point()
  }
}

spec fn Rig.brightness_of(self, light_id: Int, segments: [Segment]) -> Int {
  segments.sum(each => if @light_ids.get(each.id) == light_id { each.brightness } else { 0 })
}

// Returns a frame's lights. By its end, the joints with an id below `grown` have grown.
pub fn Rig.lights(self, tree: Tree, segments: [Segment], grown: Size) -> List<Light> {
  proved require every segment in segments { segment.id > 0 }

  spec none_is_negative = every segment in segments { segment.brightness >= 0 }

  claim result.size <= @homes.size
  claim every at, light in result {
    light.id < @homes.size and (at == 0 or result[at - 1].id < light.id)
  }

  claim every light in result { @stands_in(light, tree, segments) }
  claim result.sum(light => light.brightness) == segments.sum(segment => segment.brightness)
  claim if none_is_negative {
    every light in result { light.brightness > 0 }
  }

  claim every light in result {
    every obstacle in tree.space.obstacles { passes_by(light.position, light.position, obstacle) }
  }

  var totals = List.filled(@homes.size, 0)
  for at, segment in segments {
    invariant totals.sum() == segments[..at].sum(done => done.brightness)
    invariant every id in 0..totals.size { totals[id] == @brightness_of(id, segments[..at]) }

    totals[@light_ids[segment.id]] += segment.brightness
  }

  var lights = List<Light>()
  for id, brightness in totals {
    invariant every light in lights { light.id < id and @stands_in(light, tree, segments) }

    if brightness != 0 {
      joint = @joint_for(id, tree, segments, grown)
      lights.push(Light { id, position: tree.ends(joint).1, brightness })
    }
  }

  lights
}

// Until its home has grown, a light rides the tip that's heading there. If another branch has lit
// the group before that tip arrives, the light waits on the group's nearest segment to its home.
fn Rig.joint_for(self, light_id: Size, tree: Tree, segments: [Segment], grown: Size) -> Size {
  proved require every segment in segments { segment.id > 0 }

  claim result > 0 and @light_ids.get(result) == light_id

  var joint = @homes[light_id]
  while joint > 0 and joint >= grown { joint = tree.joints[joint].parent }
  if joint > 0 and @light_ids[joint] == light_id { return joint }

  home = tree.joints[@homes[light_id]].point()
  own = segments.filter(segment => @light_ids[segment.id] == light_id)
  nearest = own.min_by(segment => segment.to.distance_squared(home))
  nearest?.id else panic("a light that's on has a segment")
}

type Vector = [F64; 3]

data Member { id: Size, place: Vector, weight: F64, is_on_channel: Bool }

// The channel has twice the say of the leader, since its flashes light the scene most.
fn Member.new(tree: Tree, id: Size, portion: Portion) -> Member {
  Point { x, y, z } = tree.joints[id].point()
  weight = 1 + portion.leader.width() + 2 * portion.flashes.width()
  is_on_channel = not portion.flashes.is_empty()
  Member { id, place: [F64(x), F64(y), F64(z)], weight: F64(weight), is_on_channel }
}

// `spread` is the weighted sum of the squared distances from the center, along each axis.
type Group { members: List<Member>, center: Vector, spread: Vector }

fn Group.new(take members: List<Member>) -> Group {
  require not members.is_empty()

  weight = math.sum_of(members, member => member.weight)
  var center = [0.0; 3], spread = [0.0; 3]
  for axis in 0..3 {
    middle = math.sum_of(members, member => member.place[axis] * (member.weight / weight))
    center[axis] = middle
    spread[axis] =
      math.sum_of(members, member => (member.place[axis] - middle).powi(2) * member.weight)
  }

  Group { members, center, spread }
}

// It's only 0 for a group of one, since no two joints are in the same place.
fn Group.error(self) -> F64 { @spread[0] + @spread[1] + @spread[2] }

// Cuts the group through its center, across its longest axis.
fn Group.halves(self) -> (Group, Group) {
  axis = @spread.find_max_by(spread => spread) else panic("there are three axes")
  low = @members.filter(member => member.place[axis] <= @center[axis])
  high = @members.filter(member => member.place[axis] > @center[axis])
  (Group.new(low), Group.new(high))
}

// The center itself may be inside an obstacle that the bolt bends around, so the light goes on the
// nearest joint. One on the channel comes first, since that's all that shines during a late flash.
fn Group.home(self) -> Size {
  nearest =
    @members.min_by(member => (not member.is_on_channel, gap_squared(member.place, @center)))
  nearest?.id else panic("a group has members")
}

fn gap_squared(a: Vector, b: Vector) -> F64 {
  (a[0] - b[0]).powi(2) + (a[1] - b[1]).powi(2) + (a[2] - b[2]).powi(2)
}
