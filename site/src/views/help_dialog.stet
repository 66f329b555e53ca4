// The rules in plain words, with the limits that are in force.
import widgets/dialog
import widgets/shortcuts
import ../dialogs
import ../keys
import ../rules/levels { figure }
import ../store

pub view HelpDialog() {
  live settings = store.book.settings

  <dialog.Dialog aria-label="How it works" class="help stack" on.close={dialogs.close()}>
    <h2 tabindex="-1" autofocus>"How it works"</h2>
    <p>
      <strong>"Each point is compared with itself. "</strong>
      "Its baseline is its strongest reading from an earlier day. It has faded once it has lost {figure(@settings.fade_limit)} dB, however slowly. At a box, always measure the same port."
    </p>
    <p>
      <strong>"Blame needs evidence. "</strong>
      "A shared cable is blamed only when at least two points beyond it have faded, and no reading beyond it in the last {@settings.recent_days.with_noun("day", "days")} is normal. A home that fades alone points to its drop: its own cable, connectors and equipment."
    </p>
    <p>
      <strong>"A normal reading can miss the fading. "</strong>
      "It clears a cable only if it's from the day that the fading was first read or later, its point has a baseline from before that day, and no repair has left that point short of its old level."
    </p>
    <p>
      <strong>"Neighbors slip together. "</strong>
      "A normal point that has lost at least half as much as a faded one has slipped with it, and clears nothing for it. It stays Normal and holds back the blame, so the cable that they share goes on hold, unless another point clears it. That card gives the last day on which the reading counts, and you can log a repair from it."
    </p>
    <p>
      <strong>"A box that reads normal can still be at fault. "</strong>
      "Its outputs are what its branches share after the place where it's read: splitter, connectors, and cables that leave together. When only the box clears its own cable for a faded point, they're judged as one more shared cable. One limit: two drops that are each bad look like bad outputs until a neighbor reads normal."
    </p>
    <p>
      <strong>"Unknown isn't normal. "</strong>
      "A point with no recent reading, or nothing to compare one with, is gray on the map. Being unknown counts neither for a cable nor against it."
    </p>
    <p>
      <strong>"A repair starts a new baseline, "</strong>
      "but only for the points beyond it. After a repair of its outputs only, a box keeps its own."
    </p>
    <p>
      <strong>"A large gain is doubted. "</strong>
      "A reading that's {figure(@settings.fade_limit)} dB or more above its baseline may be mistyped, or follow a repair that nobody logged. It still counts, but its point is in doubt until it reads normal on a later day, or has a repair."
    </p>
    <div class="wide-only"><shortcuts.Sheet commands={keys.commands}/></div>
    <footer><button on.click={dialogs.close()}>"Done"</button></footer>
  </dialog.Dialog>
}
