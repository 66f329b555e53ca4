// What can be done at the selected point.
import icons { Icon }
import widgets/dialog
import widgets/menus { Menu, MenuItem }
import widgets/toasts
import ../dialogs
import ../rules/logbook { Outdated }
import ../rules/network { Point, Segment }
import ../store
import ../wording/removal

pub view PointCommands(point: Point) {
  <div class="row">
    <button
      class="small"
      aria-label="Log a reading here"
      on.click={dialogs.open(:reading(point.id))}
    >
      <Icon name={icons.gauge}/>"Reading"
    </button>
    <button
      class="small"
      aria-label="Log a repair here"
      on.click={dialogs.open(:repair(Segment.cable(point.id)))}
    >
      <Icon name={icons.wrench}/>"Repair"
    </button>
    if point.kind == :box {
      <button class="small" on.click={dialogs.open(:new_point(:home, point.id))}>
        <Icon name={icons.house_plus}/>"Add home"
      </button>
    }
    <Menu class="ghost icon small end" aria-label="More for this point">
      view label() { <Icon name={icons.ellipsis}/> }
      if point.kind == :box {
        <MenuItem on.click={dialogs.open(:new_point(:box, point.id))}>
          "Add a box beyond it"
        </MenuItem>
      }
      <MenuItem on.click={dialogs.open(:edit_point(point))}>"Edit or move"</MenuItem>
      <MenuItem on.click={remove(point)}>"Remove"</MenuItem>
    </Menu>
  </div>
}

action remove(point: Point) {
  skip if running

  fed = store.book.network.fed_by(point.id)
  is_sure = await dialog.confirm(
    "Remove {point.name}?",
    detail: removal.if_removed(store.book, point, fed),
    accept: "Remove",
    is_destructive: true,
  )
  if not is_sure { return }
  store.change(book => book.remove_point(point, fed)) catch refusal {
    message = match refusal {
      Outdated(:feeds_changed) if fed.is_empty() =>
        "{point.name} now feeds other points, so it stays."
      Outdated(:feeds_changed) =>
        "Another tab has changed which points {point.name} feeds, so nothing was removed."
      Outdated(:fed_point_changed) => "Another tab has changed or replaced a point that {point.name} feeds, so nothing was removed."
      else => "Another tab has changed {point.name}, so nothing was removed."
    }

    toasts.show(message, kind: :error)
  }
}
