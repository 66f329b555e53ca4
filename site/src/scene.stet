// What the person is looking at, and what the rules make of it.
import time
import ./rules/advice { Suggestion, advise }
import ./rules/clearing { trails_in }
import ./rules/findings { by_urgency, diagnose }
import ./rules/network { PointId }
import ./rules/standings { survey }
import ./store

const most_replay_frames = 180
const replay_frame_time = 70ms

var days_back = 0
pub var selected_id: PointId? = none

// How many days the log goes back.
pub live span =
  max(0, time.days_between(store.book.entries.first()?.date else store.today, store.today))

pub live age = min(@days_back, @span)
pub live is_past = @age > 0
pub live day = store.today.plus_days(-@age) else panic("it's between two dates")

pub live present = survey(store.book, store.today)
pub live all = if @is_past { survey(store.book, @day) } else { @present }
pub live doubted = @all.filter(it => it.doubt is not none).map(it => it.point)
pub live trails = trails_in(@all)
pub live found = by_urgency(@all, diagnose(@all))

// Nobody can take a reading in the past.
pub live suggestions: List<Suggestion> = if @is_past { [] } else { advise(@all, @found) }

// It's none if the point has since been removed.
pub live selected = @all.first_where(it => it.point.id == @selected_id)

pub fn select(id: PointId?) {
  @selected_id = id
  if id is some(point) {
    Window.scroll_into_view("marker-{point}")
    Window.focus("point-panel")
  }
}

// The focus goes back to whichever view is showing, which on a phone also scrolls back to it.
pub fn close_panel() {
  id = @selected_id.take() else return
  Window.focus_match("#marker-{id}, #outline [role=tree], #log", 0)
}

pub fn go_back(days: Int) {
  replay.stop()
  @days_back = days
}

// Another logbook uses the same ids for other points.
pub fn reset() {
  select(none)
  go_back(0)
}

// Plays the log forward to today, from the day that's showing or else from its start.
pub action replay() {
  skip if running

  @days_back = if @is_past { @age } else { @span }
  while @is_past {
    await sleep(replay_frame_time)
    @days_back = max(0, @age - @span.ceil_div(most_replay_frames))
  }
}
