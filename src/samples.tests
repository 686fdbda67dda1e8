// Values that several modules' tests start from. Times are in seconds since 1970.
import ./timetable { Pass, Timetable }

pub fn at(seconds: Int) -> Moment { Moment.from_seconds(seconds) }

pub fn passes_of(spans: [(Int, Int)]) -> List<Pass> {
  spans.map(((start, end)) => Pass { station: "Svalbard", start: at(start), end: at(end) })
}

pub fn timetable_of(spans: [(Int, Int)]) -> Timetable {
  var timetable = Timetable.new()
  timetable.replace_passes(passes_of(spans))
  timetable
}
