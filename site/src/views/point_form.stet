// Adds a home or a box, or corrects one.
import ../dialogs
import ../rules/logbook { Outdated }
import ../rules/network { Details, Kind, Name, Point, PointId, Refusal }
import ../store
import ./form_dialog { FormDialog }

table explain(refusal: Refusal) -> Str {
  :name_taken    => "Another point already has that name."
  :no_such_point => "That point, or the box that feeds it, has been removed."
  :not_a_box     => "Only another junction box can feed it."
  :box_in_use    => "A box can't be moved while it feeds other points."
}

pub view PointForm(kind: Kind, fed_by: PointId?, existing: Point? = none) {
  var name = existing.map(it => "{it.name}") else ""
  var address = existing.map(it => it.address) else ""
  var feeder = fed_by
  var problem: Text? = none

  live boxes =
    store.book.network.points.values().filter(it => it.kind == :box and it.id != existing?.id)

  fn submit() {
    valid_name = Name.of(@name.trim()) else {
      @problem = "Give it a name."
      return
    }

    details = Details { name: valid_name, address: @address.trim(), feeder: @feeder }
    save(kind, existing, details) catch failure {
      @problem = match failure {
        Refusal(refusal) => explain(refusal)
        Outdated(_) => "Another tab has changed this point. Cancel, and open it again."
      }
    }
  }

  <FormDialog
    title={if existing is some(it) { "Edit {it.name}" } else { "Add a {kind.label.lower_ascii()}" }}
    problem={@problem}
    on.submit={submit()}
  >
    <label>"Name" <input autofocus autocomplete="off" value={edit @name}/></label>
    <label>"Address" <input placeholder="Optional" value={edit @address}/></label>
    <label>
      "Fed by"
      <select value={edit @feeder}>
        <option value="">"The head end"</option>
        for box in @boxes { <option value={box.id}>{box.name}</option> }
      </select>
    </label>
    if existing is not none and @feeder != fed_by {
      <p class="alert">
        "Its readings move with it. If its cable was really changed, log a repair there too."
      </p>
    }
  </FormDialog>
}

fn save(kind: Kind, existing: Point?, details: Details) {
  match existing {
    some(seen) => store.change(book => book.correct_point(seen, details))
    none => _ = store.change(book => book.add_point(kind, details))
  }

  dialogs.close()
}
