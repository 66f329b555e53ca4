// What the person is looking at, and what the rules make of it.
import ./rules/advice { advise }
import ./rules/findings { by_urgency, diagnose }
import ./rules/network { PointId }
import ./rules/standings { survey }
import ./store

pub live day = store.today
pub live all = survey(store.book, @day)
pub live found = by_urgency(@all, diagnose(@all))
pub live suggestions = advise(@all, @found)

pub var selected_id: PointId? = none

// It's none if the point has since been removed.
pub live selected = @all.first_where(it => it.point.id == @selected_id)

pub fn select(id: PointId?) {
  @selected_id = id
  if id is not none { Window.focus("point-panel") }
}
