// What a technician writes down: a reading or a repair.
import time { Date, TimeOfDay }
import ./levels { Level }
import ./network { Point, PointId, Segment }

pub type EntryId = Int

// A plain repair is of the cable into a point, or of the point itself. One of a box's outputs is
// after the place where the box is read, so it's no repair of the box.
pub type Event = reading(Level) | repair | outputs_repair

// The date and time are those on the technician's own clock.
pub data Entry {
  key id: EntryId = 0,
  point: PointId,
  date: Date,
  time: TimeOfDay,
  event: Event,
  note: Text = "",
}

pub fn Entry.level(self) -> Level? {
  claim if result is some(level) { @event == :reading(level) } else { @event is not :reading(_) }

  if @event is :reading(level) { level } else { none }
}

pub fn Entry.is_repair(self) -> Bool {
  claim result == (@level() is none)

  @event is :repair | :outputs_repair
}

// It's none for a reading.
pub fn Entry.repaired(self) -> Segment? {
  match @event {
    :reading(_) => none
    :repair => Segment.cable(@point)
    :outputs_repair => Segment.outputs(@point)
  }
}

// A number that grows with the entry's date and time.
pub fn Entry.order(self) -> Int {
  Int(@date.day_number()) * 24h.ms() + @time.ms_since_midnight()
}

pub spec fn is_earlier(a: Entry, b: Entry) -> Bool {
  a.date < b.date or (a.date == b.date and a.time < b.time)
}

// The log is sorted by `order`, so that has to agree with the calendar and the clock.
pub proof fn order_follows_time(a: Entry, b: Entry) {
  about is_earlier(a, b)
  claim (a.order() < b.order()) == is_earlier(a, b)
}

// A reading concerns just its own point, and a repair concerns every point beyond it.
pub fn Entry.concerns(self, point: Point) -> Bool {
  if @event is :reading(_) { return @point == point.id }
  @repaired() is some(segment) and point.is_beyond(segment)
}
