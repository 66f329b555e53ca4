// A technician's log of light levels, which traces fading to where it most likely begins.
import widgets/toasts
import widgets/tooltips
import ./dialogs
import ./scene
import ./views/entry_form { EntryForm }
import ./views/finding_cards { FindingCards }
import ./views/network_map { NetworkMap }
import ./views/next_reading { NextReading }
import ./views/point_panel { PointPanel }
import ./views/timeline { Timeline }
import ./views/top_bar { TopBar }

view Page() {
  <div class="page">
    <TopBar/>
    <main>
      <div class="workspace"><NetworkMap/><Timeline/></div>
      <aside>
        if scene.selected is some(it) { <PointPanel key={it.point.id} it={it}/> }
        <NextReading/>
        <FindingCards/>
      </aside>
    </main>
    <OpenDialog/>
    <toasts.ToastList/>
    <tooltips.Tooltips/>
  </div>
}

view OpenDialog() {
  choice = dialogs.current else return

  match choice {
    :reading(point) => <EntryForm is_repair={false} start_at={point}/>
    :repair(point) => <EntryForm is_repair={true} start_at={point}/>
  }
}
