// What a newcomer sees: first the example, and then an empty network of their own.
import browser
import icons { Icon }
import ../backups
import ../dialogs
import ../store

pub view ExampleBanner() {
  <p class="row example-banner">
    <span>
      "This is a made-up neighborhood. Pick a home, log a reading, or replay how it faded."
    </span>
    <button class="link" on.click={dialogs.open(:help)}>"How is blame decided?"</button>
    <button class="link" on.click={backups.start_afresh()}>"Start my own network"</button>
  </p>
}

pub view EmptyNetwork() {
  <div class="card empty">
    <Icon name={icons.network}/>
    <h2>"Draw your network"</h2>
    <p>
      "Begin with the first junction box after the head end. Then pick it on the map to add the boxes and homes that it feeds."
    </p>
    <button class="primary" on.click={dialogs.open(:new_point(:box, none))}>
      "Add the first box"
    </button>
  </div>
}

// Without this, the example would take a damaged log's place and nobody would know why.
pub view UnreadableNotice() {
  <p class="alert danger" role="alert">
    <span>
      "The log that's saved in this browser couldn't be read. "
      <button class="link" on.click={Files.download(File([store.saved_text()], "damaged-log.txt"))}>
        "Download it before you change anything"
      </button>
    </span>
  </p>
}
