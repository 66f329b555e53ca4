# Fiber Light Level History

A technician's log of optical readings. It compares each home and junction box with its own past, and traces gradual fading to the shared cable or the single household where it most likely begins. It runs in the browser, with no server. It's written in Stet, whose pages are experimental.

    stet run --watch    # serves it
    stet test           # runs the tests
    stet prove          # proves the claims

## Using it

The first visit opens a made-up neighborhood. **Start my own network** clears it, and you add your own boxes and homes.

- **Log reading** on every visit. `21,4` is read as −21.4 dBm, and the form gives its verdict before you save. **Log repair** says which points get a new baseline.
- The **map** highlights the suspect branch. Cards beside it give the evidence, and say what hasn't been ruled out. Pick any point to see its history.
- **Read next** names the most useful next reading. If that would narrow down a fault, it gives the level that decides it, and what follows either way.
- The **timeline** shows what was known on any earlier day, or replays the whole log.
- The log is kept only in this browser. The menu has backups and settings, and the **Log** tab has a CSV download.

## The rules

1. **A shared cable is blamed only when at least two points beyond it have faded, and no recent reading beyond it is normal.** The box at a cable's far end counts as beyond it.
2. **Unmeasured homes are unknown.** So is a point whose last reading is old, came before a repair, or has nothing to be compared with.
3. **A repair starts a new baseline only for the points beyond it.**

The spec leaves these open, so they're decided here.

- A *baseline* is a point's strongest reading from an earlier day, since its last repair. It has *faded* at 2 dB below that, and a reading is *recent* for 30 days. Both numbers are settings.
- "No recent reading" is taken literally. A normal reading holds back the blame for its 30 days, even if that point has since faded or been repaired. The page then shows the cable as **On hold**, and names the reading.
- Of several cables that could be blamed, the suspect is the one that explains the most faded points, and then the one nearest to them.
- A faded home that no shared cable explains is the suspect itself. A faded box alone isn't blamed.
- The next reading is the one that most evenly splits the places where a fault could be, weighted by the homes at stake.
- A loss that has aged out, or that's still there on the first visit after a repair, is listed under **Worth another look**.

## What's proved

For every network and log (the code is in site/src/rules):

- Rule 1 holds, from the log's entries through to the findings. A faded point beyond a cable that meets the rule is always traced to a shared cable, and not to its home. Every faded point is traced to a finding, and nothing else is reported.
- A point that has never been measured is neither faded nor normal, and holds back no blame.
- A point's history has its own readings and the repairs that it's beyond, and nothing else. Logging a repair leaves every other point's history as it was.
- The baseline worked out from a history is its strongest reading from an earlier day with no repair after it. A level is faded exactly when it's at least the limit below its baseline.
- Every point is fed by a box or the head end, and the log stays in order of time.
- A cable is given the map's "Suspect" look only if a finding blames it.

It's also proved, on Stet's experimental model of pages, that starting afresh, loading the example and restoring a backup all ask first.

## What's only tested

- Pairing each reading with the part of the history before it, which the proof of rule 1 shares with the code, and which of several cables is the suspect. Both are compared with a separate, slow model on generated networks.
- The other kinds of unknown point, the findings that blame nothing, and the choice of the next reading. What a suggestion promises is checked by logging that reading.
- All that the page draws and says, its forms, saving, Undo, backups and two tabs at once. The tests use a simulated browser and Chromium, and no other browser has been tried.

With 534 points and 8,000 readings, saving one more took about a quarter of a second in desktop Chromium, and the log took 0.8 MB of the browser's roughly 5 MB.

## Stet's parts

The page uses the starter's look, data_table, tree_view, zoomable, undo, uploads, icons, dialog, toasts, tabs, menus, tooltips, shortcuts and combobox. The map and the charts are its own SVG, since no part draws those. Two parts that might fit were left out:

- **panes** fill a frame of fixed size, and this page grows with the map and becomes one column on a phone.
- **tree_view's movable** would let a stray drag change which cable is blamed. A point is moved in its form instead, and a box only while it feeds nothing.
