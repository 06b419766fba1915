// Chooses which regions a way can avoid. Searching the grid once for each would take far longer
// than growing the bolt, so it's divided into a few rooms, and those are searched instead.

import ./space { Cell, GridSize, Region, Space }

// Takes the regions in turn, and picks each that some way from the origin into the goal avoids,
// while it also avoids those that were picked before. The origin's own cell never counts.
pub fn avoidable(regions: [Region], origin: Cell, goal: Region, take space: Space) -> List<Region> {
  if regions.is_empty() { return [] }

  rooms = Rooms.new(space, regions + [origin.around(0), goal])
  (start, ends) = (rooms.ids[rooms.space.size.index(origin)], rooms.within(goal))
  var is_shut = List.filled(rooms.neighbors.size, false)
  var way = rooms.way_between(start, ends, is_shut) else return []

  var avoided = List<Region>()
  for region in regions {
    shutting = rooms.within(region).filter(id => id != start and not is_shut[id])
    for id in shutting { is_shut[id] = true }
    if way.has_any(shutting) {
      way = rooms.way_between(start, ends, is_shut) else {
        for id in shutting { is_shut[id] = false }
        continue
      }
    }

    avoided.push(region)
  }

  avoided
}

// A room is as many open cells as are joined by faces, and are all in the same regions.
type Rooms {
  space: Space,
  ids: List<Int>,               // The room of each cell, which is negative if it's solid.
  neighbors: List<List<Size>>,  // For each room, those that share a face with it.
}

fn Rooms.new(take space: Space, regions: [Region]) -> Rooms {
  // Until a cell has a room, its kind stands in for its id. A second list would double the memory.
  size = space.size
  var rooms = Rooms { space, ids: kinds_of_cells(size, regions), neighbors: [] }
  size.region().each_cell(cell => {
    if rooms.space.is_open(cell) and rooms.ids[size.index(cell)] < 0 { rooms.add_room_of(cell) }
  })

  rooms
}

// Returns a negative number for each cell. Two have the same just if they're in the same regions.
fn kinds_of_cells(size: GridSize, regions: [Region]) -> List<Int> {
  var kinds = List.filled(size.cell_count(), -1), unused = -2
  for region in regions {
    var renamed = Map<Int, Int>()
    region.overlap(size.region()).each_cell(cell => {
      edit kind = kinds[size.index(cell)]
      kind = renamed.get_or_insert(kind, unused - renamed.size)
    })

    unused -= renamed.size
  }

  kinds
}

// Makes a room of a cell and all of its kind that it's joined to, and links it to earlier rooms.
fn Rooms.add_room_of(edit self, first: Cell) {
  id = @neighbors.size
  kind = replace(edit @ids[@space.size.index(first)], id)
  @neighbors.push([])

  var waiting = Deque<Cell>()
  waiting.push_back(first)
  while waiting.pop_front() is some(cell) {
    for next in cell.faces() {
      if not @space.is_open(next) { continue }

      edit other = @ids[@space.size.index(next)]
      if other == kind {
        other = id
        waiting.push_back(next)
      } else if 0 <= other < id and @neighbors[other].last() != id {
        @neighbors[other].push(id)
        @neighbors[id].push(other)
      }
    }
  }
}

// Returns the rooms that make up one of the regions that `new` was given.
fn Rooms.within(self, region: Region) -> Set<Size> {
  var found = Set<Size>()
  region.overlap(@space.size.region()).each_cell(cell => {
    if @space.is_open(cell) { found.add(@ids[@space.size.index(cell)]) }
  })

  found
}

// Returns the rooms that a way enters, or none if every way enters one that's shut.
fn Rooms.way_between(self, start: Size, ends: Set<Size>, is_shut: [Bool]) -> Set<Size>? {
  var came_from = Map.of_pairs([(start, start)]), waiting = Deque<Size>()
  waiting.push_back(start)
  while waiting.pop_front() is some(id) {
    if ends.has(id) {
      var way = Set<Size>(), back = id
      while back != start {
        way.add(back)
        back = came_from[back]
      }

      return way
    }

    for next in @neighbors[id] {
      if not is_shut[next] and not came_from.has(next) {
        came_from[next] = id
        waiting.push_back(next)
      }
    }
  }

  none
}
