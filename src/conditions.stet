// What a body is rolled under: the ledge and its stops, the start, the drag and the time.
import ./geometry { to_nanometers }
import ./pose { Amount, Pose }
import ./stops { Leeway, Stops }
import ./track { Track }

pub data Conditions {
  ledge: F64,       // Its length in millimeters.
  start: F64,       // Millimeters from its left end to the balance point.
  drag: Amount,     // How fast the turning dies away by itself, per second.
  seconds: Amount,  // How long to watch.
  stops: Stops = Stops {},
}

// The place of the ledge's right end. Like a pose's place, it's in nanometers from the left end.
pub fn Conditions.right_end(self) -> Int { to_nanometers(@ledge) }

// Where a body meets each stop, while it stays on this pose's corner.
pub fn Conditions.leeway(self, track: Track, pose: Pose) -> Leeway {
  @stops.leeway(track, pose.corner, pose.place, @right_end())
}
