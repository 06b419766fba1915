// Lists the segments that a frame shows.

import ./geometry { Point, passes_by }
import ./tree { Tree }

// A straight piece of the bolt, in one frame.
pub data Segment {
  // It's the same in every frame. Segments are numbered from 1, in the order that they grew.
  id: Size,
  // The position in this frame's list of the segment that it continues, or none at the origin.
  parent: Size?,
  from: Point,
  to: Point,
  // The light that it gives in this frame. It's only 0 if the segment leads to one that glows.
  brightness: Int,
  // The part of `brightness` that comes from return flashes.
  flash: Int,
}

// Whether each segment starts at the origin, or at the end of an earlier one.
pub spec fn is_joined(segments: [Segment], origin: Point) -> Bool {
  every at in 0..segments.size {
    match segments[at].parent {
      none => segments[at].from == origin
      some(parent) => parent < at and segments[at].from == segments[parent].to
    }
  }
}

// Returns the segments that glow, and those that join them to the origin. `glows` and `flashes`
// give the light from the leader and from the flashes, by id.
pub fn segments_of(tree: Tree, glows: [Int], flashes: [Int]) -> List<Segment> {
  require glows.size == tree.joints.size, flashes.size == tree.joints.size
  proved require every id in 0..glows.size { glows[id] >= 0 and flashes[id] >= 0 }

  claim is_joined(result, tree.origin())
  claim every segment in result { is_true_to(segment, tree, glows, flashes) }
  claim every at, segment in result {
    every earlier in result[..at] { earlier.id < segment.id }
  }

  claim every segment in result {
    every obstacle in tree.space.obstacles { passes_by(segment.from, segment.to, obstacle) }
  }

  // No light is left out, or listed twice.
  claim result.sum(segment => segment.brightness) == glows[1..].sum() + flashes[1..].sum()
  claim result.sum(segment => segment.flash) == flashes[1..].sum()
  claim every id in 1..glows.size {
    if glows[id] + flashes[id] != 0 { result.any(segment => segment.id == id) }
  }

  is_shown = with_ancestors(tree, List.filled_by(glows.size, id => glows[id] + flashes[id] != 0))
  var segments = List<Segment>(), positions: List<Size?> = [none]
  for id in 1..tree.joints.size {
    invariant positions.size == id and positions[0] is none
    invariant every done in 1..id {
      if is_shown[done] {
        positions[done] is some(at)
          and at < segments.size
          and segments[at].id == done
          and segments[at].to == tree.joints[done].point()
      }
    }

    invariant segments.sum(segment => segment.brightness)
      == glows[1..id].sum() + flashes[1..id].sum()

    // The flashes' part of that light adds up by itself too.
    invariant segments.sum(segment => segment.flash) == flashes[1..id].sum()

    positions.push(if is_shown[id] { segments.size } else { none })
    if is_shown[id] {
      (from, to) = tree.ends(id)
      parent = positions[tree.joints[id].parent]
      brightness = glows[id] + flashes[id]
      segments.push(Segment { id, parent, from, to, brightness, flash: flashes[id] })
    }
  }

  segments
}

// Whether a segment has the ends and the light that go with its id.
pub spec fn is_true_to(segment: Segment, tree: Tree, glows: [Int], flashes: [Int]) -> Bool {
  id = segment.id
  1 <= id < tree.joints.size
    and id < glows.size
    and id < flashes.size
    and segment.from == tree.joints[tree.joints[id].parent].point()
    and segment.to == tree.joints[id].point()
    and segment.flash == flashes[id]
    and segment.brightness == glows[id] + flashes[id]
}

// Marks the parent of every joint that's marked, all the way to the origin.
fn with_ancestors(tree: Tree, is_lit: [Bool]) -> List<Bool> {
  require is_lit.size == tree.joints.size

  claim result.size == is_lit.size
  claim every id in 0..result.size {
    if is_lit[id] { result[id] }
  }

  claim every id in 1..result.size {
    if result[id] { result[tree.joints[id].parent] }
  }

  var marks = copy is_lit
  for id in reverse 1..marks.size {
    // Parents come before their children, so one pass from the end is enough.
    invariant every done in id..marks.size {
      if marks[done] { marks[tree.joints[done].parent] }
    }

    if marks[id] { marks[tree.joints[id].parent] = true }
  }

  marks
}
