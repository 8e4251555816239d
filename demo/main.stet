// Conway's Life on a plane. Two gliders fly up and to the left, into negative coordinates, and the
// chunks behind them are dropped.

import plane { Grid, Plane }

const glider: List<Text> = ["###", "#..", ".#."]

fn main() {
  var world = Plane.new(false, chunk_size: 8)
  world.stamp(Grid.of_rows(glider.map(row => row.bytes.map(cell => cell == '#'))), 0, 0)
  world.copy_rect(world.bounds() else panic("a glider was just stamped"), 6, 1)

  for generation in 0..=402 {
    if generation is 0 | 1 | 402 { show(generation, world) }
    world = next_generation(world)
  }
}

// Only the live cells are visited, however far apart they are.
fn next_generation(world: Plane<Bool>) -> Plane<Bool> {
  var neighbors = Plane.new(0)
  for cell in world.walk() {
    for y in cell.y - 1..=cell.y + 1 {
      for x in cell.x - 1..=cell.x + 1 {
        if (x, y) != (cell.x, cell.y) { neighbors.set(x, y, neighbors.get(x, y) + 1) }
      }
    }
  }

  var next = Plane.new(false, world.chunk_size())
  for cell in neighbors.walk() {
    is_alive = cell.value == 3 or (cell.value == 2 and world.get(cell.x, cell.y))
    next.set(cell.x, cell.y, is_alive)
  }

  next
}

fn show(generation: Int, world: Plane<Bool>) {
  box = world.bounds() else return Console.print("Generation {generation} is empty")
  chunks = world.chunk_count().with_noun("chunk")
  Console.print("Generation {generation}, at ({box.left}, {box.top}), in {chunks}")
  for row in world.cutout(box).rows() {
    Console.print(row.map(is_alive => if is_alive { "#" } else { "." }).join(""))
  }
}
