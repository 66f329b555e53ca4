// The same tree as the map, as a list that suits a phone, a keyboard or a screen reader.
import icons { Icon }
import extra/tree_view { Item, Row }
import ../rules/findings { Finding }
import ../rules/levels { signed }
import ../rules/network { Network, PointId }
import ../scene
import ../store
import ./parts { StatusBadge }

pub view Outline() {
  live selected: Text? = scene.selected_id.map(id => "{id}")

  <div id="outline" class="card">
    <tree_view.Tree
      class="outline"
      items={items_fed_by(store.book.network, none)}
      label="Network"
      selected={@selected}
      selects_branches={true}
      on.select={scene.select(value.to_int())}
    >
      view text(row) { <OutlineRow row={row}/> }
    </tree_view.Tree>
  </div>
}

fn items_fed_by(tree: Network, feeder: PointId?) -> List<Item> {
  tree.fed_by(feeder).map(point => Item {
    id: "{point.id}",
    label: point.name,
    children: items_fed_by(tree, point.id),
    starts_open: true,
  })
}

view OutlineRow(row: Row) {
  it = scene.all.first_where(other => other.point.id == row.id.to_int()) else return

  <span class="outline-row">
    <Icon name={if it.point.kind == :box { icons.split } else { icons.house }}/>
    <span class="name">{it.point.name}</span>
    if scene.found.any(finding => finding.at == :cable(it.point.id) and finding.is_blame()) {
      <strong class="danger">"Suspect"</strong>
    }
    if scene.found.has(Finding { at: :outputs(it.point.id), cause: :shared_segment }) {
      <strong class="danger">"Suspect outputs"</strong>
    }
    <span class="figure muted">
      if it.recent_change() is some(change) { "{signed(change)} dB" }
    </span>
    <StatusBadge status={it.status}/>
  </span>
}
