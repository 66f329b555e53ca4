// A field that finds a point by its name or address.
import text_search
import widgets/combobox { Combobox }
import ../rules/network { Point }
import ../store

const most_matches = 40

pub view PointPicker(edit text: Text, on.pick: Point, ...input) {
  live matches = matching(store.book.network.points.values(), @text)

  <Combobox
    text={@text}
    options={@matches}
    mode={:auto_highlight}
    no_options="No home or box matches."
    on.input={@text = value}
    on.pick={
      @text = value.name
      on.pick(value)
    }
    ...
  >
    view row(point) {
      "{point.name} " <small class="muted">{point.address}</small>
    }
  </Combobox>
}

// An exact name comes first, so that Enter after "Silva" doesn't pick "Silvana".
fn matching(points: [Point], typed: Str) -> List<Point> {
  var found = points.filter(it => text_search.contains("{it.name} {it.address}", typed.trim()))
  found.sort_by(it => text_search.fold(it.name) != text_search.fold(typed.trim()))
  found.truncate(most_matches)
  found
}
