// Small pieces of SVG, and the clock that all of a picture's animations share.
import markup
import ./geometry { Vector }
import ./numerals { number }

// The picture pauses at the start and at the end, and then plays again.
const opening_seconds = 0.8
const closing_seconds = 2.0

pub fn pixels(value: F64) -> Text { number(value, 2) }
pub fn pair(point: Vector) -> Text { "{pixels(point.x)} {pixels(point.y)}" }
pub fn pairs(points: [Vector]) -> Text { points.map(point => pair(point)).join(" ") }
pub fn degrees(radians: F64) -> Text { number(radians.to_degrees(), 3) }

pub fn label(class: Str, x: F64, y: F64, text: Str) -> Html {
  "<text class='{class}' x='{pixels(x)}' y='{pixels(y)}'>{text}</text>\n"
}

// `seconds` is the length of the longest roll.
pub data Timeline { seconds: F64, slowdown: F64 = 1.0 }

// The value that an attribute has at a time of the roll.
pub data Key { time: F64, value: Value }
pub type Value = length(F64) | point(Vector) | angle(F64)

fn Value.written(self) -> Text {
  match self {
    :length(length) => pixels(length)
    :point(point) => pair(point)
    :angle(radians) => degrees(radians)
  }
}

// Whether a value changes evenly from one key to the next, or all at once when the next is due.
pub type Pace = linear | discrete

pub table Change | element: Str       | attributes: Str {
  translate      | "animateTransform" | "attributeName='transform' type='translate'"
  rotate         | "animateTransform" | "attributeName='transform' type='rotate'"
  dash_offset    | "animate"          | "attributeName='stroke-dashoffset'"
}

// An element that animates its parent. The first and last keys are held through the pauses.
fn Timeline.animate(self, change: Change, pace: Pace, keys: [Key]) -> Html {
  require keys.size > 0

  cycle = opening_seconds + @seconds * @slowdown + closing_seconds
  times = keys.map(key => number((opening_seconds + key.time * @slowdown) / cycle, 7)).join(";")
  values = keys.map(key => key.value.written())
  held = "{values[0]};{values.join(";")};{values[values.size - 1]}"
  timing = "calcMode='{pace.name}' dur='{number(cycle, 3)}s' repeatCount='indefinite'"

  // Html doesn't allow data in an animation's attributes. This is safe as long as the function
  // takes only numbers and cases, and no text.
  markup.any_html(
    "<{change.element} {change.attributes} {timing} keyTimes='0;{times};1' values='{held}'/>\n"
  )
}

// Wraps `content` in a moving transform. A viewer that can't animate shows the last key.
pub fn Timeline.transform(self, change: Change, pace: Pace, keys: [Key], content: Html) -> Html {
  animation = @animate(change, pace, keys)
  "<g transform='{change}({keys[keys.size - 1].value.written()})'>\n{animation}{content}</g>\n"
}

// Where a pen is at a time of the roll.
pub data Waypoint { time: F64, at: Vector }

// A line that grows as its pen moves. It's drawn as one long dash, which slides into view.
pub fn Timeline.trail(self, class: Str, waypoints: [Waypoint]) -> Html {
  kept = thinned(waypoints)
  var length = 0.0, drawn = List<F64>()
  for index, waypoint in kept {
    if index > 0 { length += (waypoint.at - kept[index - 1].at).length() }
    drawn.push(length)
  }

  keys = List.filled_by(kept.size, index => {
    Key { time: kept[index].time, value: :length(length - drawn[index]) }
  })

  animation = @animate(:dash_offset, :linear, keys)
  dashes = "{pixels(length)} {pixels(length + 1.0)}"
  points = pairs(kept.map(waypoint => waypoint.at))
  "<polyline class='{class}' stroke-dasharray='{dashes}' points='{points}'>\n{animation}</polyline>\n"
}

// Leaves out moves that are too small to see. The waypoint before a larger move stays, or that
// move would begin too early.
pub fn thinned(waypoints: [Waypoint]) -> List<Waypoint> {
  var kept = List<Waypoint>()
  for index, waypoint in waypoints {
    is_unseen = kept.last() is some(last)
      and waypoints.get(index + 1) is some(next)
      and is_close(waypoint, last)
      and is_close(next, last)
    if not is_unseen { kept.push(waypoint) }
  }

  kept
}

fn is_close(a: Waypoint, b: Waypoint) -> Bool { (a.at - b.at).length() < 0.5 }
