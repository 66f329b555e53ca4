// The page's title, and the commands that apply everywhere.
import icons { Icon }
import widgets/menus { Menu, MenuItem }
import ../backups
import ../dialogs
import ../keys
import ../store

pub view TopBar() {
  <header class="bar">
    <img src="/icon.svg" alt="" width="36" height="36"/>
    <hgroup>
      <h1>"Fiber Light Level History"</h1>
      <p>{store.book.settings.title}</p>
    </hgroup>
    <div class="row commands">
      <button
        class="ghost icon"
        aria-label="Undo"
        data-tip="Undo"
        disabled={not store.can_undo}
        on.click={keys.run(:undo)}
      >
        <Icon name={icons.undo_2}/>
      </button>
      <button
        class="ghost icon"
        aria-label="Redo"
        data-tip="Redo"
        disabled={not store.can_redo}
        on.click={keys.run(:redo)}
      >
        <Icon name={icons.redo_2}/>
      </button>
      <button disabled={not keys.can_log} on.click={keys.run(:log_repair)}>"Log repair"</button>
      <button class="primary" disabled={not keys.can_log} on.click={keys.run(:log_reading)}>
        "Log reading"
      </button>
      <MoreMenu/>
    </div>
  </header>
}

view MoreMenu() {
  <Menu class="ghost icon" aria-label="Menu">
    view label() { <Icon name={icons.ellipsis_vertical}/> }
    <MenuItem on.click={dialogs.open(:help)}>"How it works"</MenuItem>
    <MenuItem on.click={dialogs.open(:settings)}>"Settings"</MenuItem>
    <MenuItem on.click={dialogs.open(:backup)}>"Back up or restore"</MenuItem>
    <MenuItem on.click={backups.start_afresh()}>"Start an empty network"</MenuItem>
    <MenuItem on.click={backups.load_example()}>"Load the example"</MenuItem>
  </Menu>
}
