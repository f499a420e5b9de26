// Anyone who gets about town on foot.
import shading { Vec2 }
import ./grid { Cell }
import ./places { cell_under, center_of }
import ./router { Survey }
import ./town { Town }

// A walker turns toward the next waypoint this far before reaching one, which rounds off corners.
const corner_cutting: F32 = 0.55

// `waypoints` has the next one last. `walked` is the distance so far, which times the steps.
pub type Walker {
  pub readonly at: Vec2,
  pub readonly heading: Vec2 = Vec2 { x: 1, y: 0 },
  pub readonly walked: F32 = 0,
  waypoints: List<Vec2> = [],
}

pub fn Walker.new(at: Vec2) -> Walker { Walker { at } }

pub fn Walker.is_walking(self) -> Bool { not @waypoints.is_empty() }

// Sets out along the streets, and ends at a spot in or beside the goal.
pub fn Walker.travel(edit self, town: Town, goal: Cell, spot: Vec2) {
  route = Survey.open_ground().route(town, cell_under(@at), goal) else []
  @waypoints = [spot] + route.reversed().map(center_of)
}

// Sets out in a straight line, as across a room.
pub fn Walker.stroll(edit self, spot: Vec2) { @waypoints = [spot] }

pub fn Walker.advance(edit self, distance: F32) {
  next = @waypoints.last() else return
  gap = (next - @at).length()
  if gap <= (if @waypoints.size > 1 { corner_cutting } else { distance }) {
    @waypoints.truncate(@waypoints.size - 1)
    return
  }

  @heading = (next - @at) / gap
  @at += @heading * distance
  @walked = shading.modulo(@walked + distance, 1000)
}
