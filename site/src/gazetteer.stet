// How the paper writes places, times and distances.
import ./rules/course { Point, meter, whole_meters }

// The lake's parts as they lie in the photograph, in rows from the far shore to the near one.
const places: List<List<Text>> = [
  ["Three Pines", "Otter Reach", "the Mountain End", "Hut Bay"],
  ["Sunrise Bend", "Pike Deep", "the Long Acre", "Teatime Bend"],
  ["Pennant Corner", "the Home Straight", "the Grandstand", "Mitten Cove"],
]

pub fn place(point: Point) -> Text {
  places[min(point.y / (180 * meter), 2)][min(point.x / (240 * meter), 3)]
}

pub fn clock(minute: Int) -> Text {
  hour = minute / 60
  "{(hour + 11) % 12 + 1}:{(minute % 60).zero_pad(2)} {if hour < 12 { "a.m." } else { "p.m." }}"
}

pub fn seconds(milliseconds: Int) -> Text {
  "{milliseconds / 1000}.{(milliseconds % 1000).zero_pad(3)} s"
}

// It rounds up, so that it shows zero only once the time has come.
pub fn countdown(milliseconds: Int) -> Text {
  tenths = max(milliseconds, 0).ceil_div(100)
  "{tenths / 10}.{tenths % 10} s"
}

pub fn meters(millimeters: Int) -> Text { "{whole_meters(millimeters)} m" }

expect place(Point.in_meters(150, 60)) == "Three Pines"
expect place(Point.in_meters(1000, 1000)) == "Mitten Cove"
expect [clock(545), clock(720), clock(940)] == ["9:05 a.m.", "12:00 p.m.", "3:40 p.m."]
expect [seconds(7), seconds(12_340)] == ["0.007 s", "12.340 s"]
expect [9901, 100, 1, 0, -199].map(countdown) == ["10.0 s", "0.1 s", "0.1 s", "0.0 s", "0.0 s"]
expect [meters(99_499), meters(99_500)] == ["99 m", "100 m"]
