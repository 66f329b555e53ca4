// What a newcomer sees: first the example, and then an empty network of their own.
import icons { Icon }
import widgets/dialog
import ../dialogs
import ../rules/logbook { Logbook }
import ../scene
import ../store

pub view ExampleBanner() {
  <p class="row example-banner">
    <span>
      "This is a made-up neighborhood. Pick a home, log a reading, or replay how it faded."
    </span>
    <button class="link" on.click={start_afresh()}>"Start my own network"</button>
  </p>
}

pub action start_afresh() {
  skip if running

  is_sure = await dialog.confirm(
    "Start an empty network?",
    detail: "This removes {store.book.settings.title} and all its readings from this browser.",
    accept: "Start empty",
    is_destructive: true,
  )
  if not is_sure { return }
  store.replace_book(Logbook())
  scene.reset()
}

pub view EmptyNetwork() {
  <div class="card empty">
    <Icon name={icons.network}/>
    <h2>"Draw your network"</h2>
    <p>
      "Begin with the first junction box after the head end. Then pick it on the map to add the boxes and homes that it feeds."
    </p>
    <button class="primary" on.click={dialogs.open(:new_point(:box, none))}>
      "Add the first box"
    </button>
  </div>
}
