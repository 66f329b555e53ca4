// A field that finds a point by its name or address.
import widgets/combobox { Combobox }
import ../rules/network { Point }
import ../rules/search { matching }
import ../store

pub view PointPicker(edit text: Text, on.pick: Point, ...input) {
  live matches = matching(store.book.network.points.values(), @text)

  <Combobox
    text={@text}
    options={@matches}
    mode={:auto_highlight}
    no_options="No home or box matches."
    on.input={@text = value}
    on.pick={
      @text = value.name
      on.pick(value)
    }
    ...
  >
    view row(point) {
      "{point.name} " <small class="muted">{point.address}</small>
    }
  </Combobox>
}
