// Moves the logbook in and out of this browser.
import icons { Icon }
import uploads { DropZone, FileButton }
import widgets/dialog
import ../backups
import ../dialogs

pub view BackupDialog() {
  <dialog.Dialog
    aria-label="Back up or restore"
    class="form-dialog stack"
    on.close={dialogs.close()}
  >
    <h2>"Back up or restore"</h2>
    <p>
      "The log is kept only in this browser. A backup keeps it safe, or takes it to another device."
    </p>
    <button class="primary" on.click={backups.download()}>
      <Icon name={icons.download}/>"Download a backup"
    </button>
    <DropZone class="empty" on.files={for file in value { backups.restore(file) }}>
      <p>"To restore one, drop it here."</p>
      <FileButton
        accept=".json"
        multiple={false}
        on.files={for file in value { backups.restore(file) }}
      >
        "Choose a backup"
      </FileButton>
    </DropZone>
    <footer><button on.click={dialogs.close()}>"Done"</button></footer>
  </dialog.Dialog>
}
