// A technician's log of light levels, which traces fading to where it most likely begins.
import widgets/dialog
import widgets/shortcuts
import widgets/toasts
import widgets/tooltips
import ./dialogs
import ./keys
import ./rules/logbook { Logbook }
import ./scene
import ./store
import ./views/backup_dialog { BackupDialog }
import ./views/entry_form { EntryForm }
import ./views/finding_cards { FindingCards }
import ./views/help_dialog { HelpDialog }
import ./views/lettering { BrowserLettering, Lettering }
import ./views/loose_ends { LooseEnds }
import ./views/point_form { PointForm }
import ./views/point_panel { PointPanel }
import ./views/settings_form { SettingsForm }
import ./views/top_bar { TopBar }
import ./views/welcome { EmptyNetwork, ExampleBanner, UnreadableNotice }
import ./views/workspace { Workspace }

with Lettering = BrowserLettering {}

// The whole logbook is never swapped for another without asking.
claim before store.replace_book(_, _) { dialog.confirm returned true }

// Nor is a point removed, with all that was logged at it.
claim before Logbook.remove_point(_, _) { dialog.confirm returned true }

view Page() {
  var listener = shortcuts.Listener()

  <div
    class="page"
    on.keydown={if @listener.press(event, keys.commands) is some(it) { keys.run(it) }}
  >
    <TopBar/>
    if store.is_unreadable { <UnreadableNotice/> }
    if store.is_example { <ExampleBanner/> }
    if scene.all.is_empty() {
      <main><EmptyNetwork/></main>
    } else {
      <main class="desk">
        <Workspace/>
        <aside>
          if scene.selected is some(it) { <PointPanel key={it.point.id} it={it}/> }
          <FindingCards/>
          <LooseEnds/>
        </aside>
      </main>
    }
    <OpenDialog/>
    <dialog.ConfirmDialog/>
    <toasts.ToastList/>
    <tooltips.Tooltips/>
  </div>
}

view OpenDialog() {
  choice = dialogs.current else return

  match choice {
    :settings => <SettingsForm/>
    :help => <HelpDialog/>
    :backup => <BackupDialog/>
    :reading(point) => <EntryForm is_repair={false} start_at={point}/>
    :repair(segment) => <EntryForm
      is_repair={true}
      start_at={segment?.point()}
      starts_at_outputs={segment is some(:outputs(_))}
    />
    :new_point(kind, feeder) => <PointForm kind={kind} fed_by={feeder}/>
    :edit_point(point) => <PointForm
      key={point.id}
      kind={point.kind}
      fed_by={point.feeder()}
      existing={point}
    />
  }
}
