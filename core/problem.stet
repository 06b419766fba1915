// What can be wrong with the caller's input.

// Why a bolt was refused. A case that holds a number gives the position of the item that's at
// fault.
pub type Problem =
  | origin_outside_grid
  | origin_in_obstacle(Size)
  | origin_in_target(Size)
  | inverted_obstacle(Size)
  | inverted_target(Size)
  | inverted_attractor(Size)
  | bad_strength(Size)
  | branching_out_of_range
  | zero_in_frame_rate
  | no_lights_allowed
  | inverted_waypoint(Size)

pub Problem is Shown {
  fn text(self) -> Text {
    match self {
      :origin_outside_grid => "the origin is outside the grid"
      :origin_in_obstacle(at) => "the origin is in obstacle {at}"
      :origin_in_target(at) => "the origin is in target {at}"
      :inverted_obstacle(at) => "obstacle {at} has its low corner above its high one"
      :inverted_target(at) => "target {at} has its low corner above its high one"
      :inverted_attractor(at) => "attractor {at} has its low corner above its high one"
      :inverted_waypoint(at) => "waypoint {at} has its low corner above its high one"
      :bad_strength(at) => "attractor {at} needs a finite strength above 0"
      :branching_out_of_range => "the branching has to be from 0 to 1"
      :zero_in_frame_rate => "neither part of the frame rate may be 0"
      :no_lights_allowed => "at least one light has to be allowed, to carry the bolt's brightness"
    }
  }
}

// Says what's wrong, in words for the artist.
export fn describe(problem: Problem) -> Text { "{problem}" }
