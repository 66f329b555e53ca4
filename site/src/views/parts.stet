// Small views that several others use.
import icons { Icon }
import locale
import widgets/toasts
import ../rules/entries { Entry }
import ../rules/network { Point }
import ../rules/standings { Status }
import ../scene
import ../store

pub view PointLink(point: Point) {
  <button type="button" class="link" on.click={scene.select(point.id)}>{point.name}</button>
}

pub view StatusBadge(status: Status) {
  <span class="badge" class.danger={status == :faded} class.success={status == :normal}>
    {status.label}
  </span>
}

pub view EraseButton(entry: Entry) {
  live what = match entry.event {
    :reading(_) => "reading"
    :repair => "repair"
    :outputs_repair => "repair of the outputs"
  }

  live place = store.book.network.name_of(entry.point)

  fn erase() {
    id = entry.id
    toasts.show("The {@what} at {@place} was erased. Undo brings it back.")
    store.change(book => book.erase(id))
  }

  <button
    class="ghost icon small"
    aria-label="Erase the {@what} at {@place} of {locale.date(entry.date)}"
    data-tip="Erase"
    on.click={erase()}
  >
    <Icon name={icons.trash_2}/>
  </button>
}
