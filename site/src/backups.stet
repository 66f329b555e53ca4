// Saving the logbook to a file, and swapping it for another.
import browser
import json
import widgets/dialog
import widgets/toasts
import ./dialogs
import ./example
import ./rules/logbook { Logbook }
import ./scene
import ./store

pub fn download() {
  Files.download(File([json.encode(store.book)], "fiber-log-{store.today}.json"))
}

fn read_backup(text: Str) -> Logbook? {
  book = try json.try_decode<Logbook>(text)
  if book.has_distinct_ids() { book } else { none }
}

pub action restore(file: File) {
  skip if running

  text = await Files.read_text(file) else ""
  book = read_backup(text) else {
    toasts.show("That file isn't a backup from this page. Nothing was changed.", kind: :error)
    return
  }

  await offer(book, "Restore {book.settings.title}?", "Restore")
}

pub action start_afresh() {
  skip if running

  await offer(Logbook(), "Start an empty network?", "Start empty")
}

pub action load_example() {
  skip if running

  await offer(example.logbook_on(store.today), "Load the example?", "Load it", is_example: true)
}

fn offer(book: Logbook, question: Str, accept: Str, is_example: Bool = false) {
  detail = "This removes {store.book.settings.title} and all its readings from this browser."
  if not await dialog.confirm(question, detail: detail, accept: accept, is_destructive: true) {
    return
  }

  store.replace_book(book, is_example)
  scene.reset()
  dialogs.close()
}
