# Fiber Light Level History

A technician's log of optical readings. It compares each home and junction box with its own past, and traces gradual fading to the shared cable or the single household where it most likely begins. It runs in the browser, with no server. It's written in Stet, whose pages are experimental.

    stet run --watch    # serves it
    stet test           # runs the tests
    stet prove          # proves the claims

## Questions for the owner

The rules as written allow each of these, and each can send a technician to the wrong place or keep them from the right one. Please decide them before a release.

1. **Should a home whose repair didn't work clear its street?** Say three homes are 5 dB down, and one has its drop repaired in vain. Its next day's reading is normal against its new baseline, so the street's cable is cleared, the other two drops are blamed, and the home leaves **Worth another look**. A home that's connected after the fading does the same. The alternative is that a normal reading counts only if its baseline is older than its neighbors' fading.
2. **Should a normal reading hold back the blame after its point has faded or been repaired?** It does, so a street that's all 6 dB down can stay **On hold** for up to 30 days. The alternative is to count only each point's latest reading.
3. **Should a normal reading from before the fading put the blame on the homes?** While it's recent, each home that has faded since is a suspect of its own, though the page asks for that reading again. The alternative is to put the cable on hold.
4. **Does moving a home correct the drawing, or record a new cable?** It corrects the drawing, so a reading taken on the old street clears the new one, or holds it if a repair is logged too. The alternative is to date each move, which changes what's saved.

## Using it

The first visit opens a made-up neighborhood. **Start my own network** clears it, and you add your own boxes and homes.

- **Log reading** on every visit. `21,4` is read as −21.4 dBm, and the form gives its verdict before you save. **Log repair** says which points get a new baseline.
- The **map** highlights the suspect branch. Cards beside it give the evidence, and say what hasn't been ruled out. Pick any point to see its history.
- **Read next** names the most useful next reading. If that would narrow down a fault, it gives the level that decides it, and what follows either way.
- The **timeline** shows what was known on any earlier day, or replays the whole log.
- The log is kept only in this browser. The menu has backups and settings, and the **Log** tab has a CSV download.
- Tabs share the log. A change to a point or to the settings is refused if another tab has changed them since it was begun.

## The rules

1. **A shared cable is blamed only when at least two points beyond it have faded, and no recent reading beyond it is normal.** The box at a cable's far end counts as beyond it.
2. **Unmeasured homes are unknown.** So is a point whose last reading is old, came before a repair, or has nothing to be compared with.
3. **A repair starts a new baseline only for the points beyond it.**

The spec leaves these open, so they're decided here.

- A *baseline* is a point's strongest reading from an earlier day, since its last repair. It has *faded* at 2 dB below that, and a reading is *recent* for 30 days. Both numbers are settings.
- "No recent reading" is taken literally. A normal reading holds back the blame for its 30 days, even if that point has since faded or been repaired. The page then shows the cable as **On hold**, and names the reading.
- Of several cables that could be blamed, the suspect is the one that explains the most faded points, and then the one nearest to them.
- A faded home that no shared cable explains is the suspect itself. A faded box alone isn't blamed.
- The next reading is the one that most evenly splits the places where a fault could be, weighted by the homes at stake.
- A point is *short after a repair* when its latest reading comes after its last repair, hasn't faded, and is at least the fade limit below its strongest reading from any time before that repair. That ends once it's read more than the recent days after its first reading since the repair. Until then it's listed under **Worth another look**, as is a loss that has aged out.
- An entry dated after today, as a wrong clock leaves, is listed in the **Log** and doesn't count until its day.
- Moving a point corrects the drawing, for the past too. It keeps its own entries, and the repairs that count for it are those on its new route.

## What's proved

These hold for every network, log, day and setting. They're about the functions in site/src/rules and site/src/drawing, and say nothing of a call that panics.

- **Faded and normal.** A reading has faded exactly when it's at least the limit below one from an earlier day, with no repair between them. It's normal exactly when it has such a reading to be compared with, and hasn't faded. The rules below use these definitions, which don't call the code that judges a reading.
- **Rule 1** holds, from the log's entries through to the findings. A faded point beyond a cable that meets the rule is always traced to a shared cable, and no other that meets the rule on its route explains more. A home is blamed only if it has faded, and every cable that it shares with another faded point has a normal point beyond it. Every faded point is traced to a finding, and nothing else is reported.
- **Rule 2.** A point is normal, or faded, exactly when its latest reading says so, is recent, and has no repair after it. Otherwise it's unknown, and the right one of the four reasons is given. Only a normal point clears a cable, and one that has never been measured holds back no blame.
- **Rule 3.** Once a repair is logged, even late, a point beyond it gets its baseline, and is faded or normal, only by the entries after the repair. No other point's status or baseline changes, nor any on an earlier day, though the blame for a neighbor's fading may move. A normal reading from before the repair still holds back the blame, as decided above.
- **Histories.** A point's history is exactly its own readings and the repairs that it's beyond, oldest first. A new entry goes after those of the same minute. The baseline is the strongest reading from an earlier day with no repair after it.
- **Erasing** takes out one entry, with the id that's given, and changes the standing of no point whose history didn't have it. Erasing what was just logged puts every point back as it stood.
- **Correcting a point** changes no entry, and no other point's standing. A moved point follows the repairs on its new route, and one that's only renamed keeps its status and baseline. A correction is accepted exactly when it's valid and the point is still as it was seen, and a refused one changes nothing. Every point is always fed by a box or the head end.
- **Removing a point** is accepted exactly when it's still as it was seen and feeds nothing, and takes no other point or its entries. **Changing the settings** is accepted exactly when they're still as they were seen.
- **The preview** has the baseline and the verdict that the reading gets when it's saved to the same log, on its own day and every later one.
- **The map.** A cable's look is "Suspect" exactly when it's blamed, "Normal light" exactly when a point beyond it is normal, and "Unknown" exactly when all beyond it are unknown. Only a blamed cable has a shaded branch, and that covers every point beyond it that has been laid out.

It's also proved, on Stet's experimental model of pages, that starting afresh, loading the example, restoring a backup and removing a point all ask first.

## What's checked at run time

- A saved log or a backup is read only if its network is a tree, its entries are in order and at points that exist, and its levels and limits are in range.
- A backup is also refused if two of its entries share an id. A saved log like that is renumbered as it's read, which is proved to change only the ids. The page itself is proved never to give a new entry an id that's in use.

## What's only tested

A separate, slow model is compared with every status, baseline, finding and cable's look on generated networks of seven points. It varies the day and both limits, and follows erasures and moves. The page's map and cards are compared with it too, on 24 of those networks.

- Which cable is the suspect when several explain as much, and which finding a faded point gets when no shared cable can be blamed. The model checks both.
- That the views hand the rules the right log, day and entry, and draw what comes back. No proof says what a view draws.
- That every point has a place on the map, and that a shaded branch touches no other point's marker. Both are tried on generated networks.
- The choice of the next reading, the order of the findings, **Worth another look**, when two names count as the same, and which point a name in a form means. What a suggestion promises is checked by logging that reading.
- The page's wording, its forms, saving, Undo, backups and two tabs at once. The tests use a simulated browser and Chromium, and no other browser has been tried.

With 534 points and 8,000 readings, saving one more took about a quarter of a second in desktop Chromium, and the log took 0.8 MB of the browser's roughly 5 MB. With 2,128 points and 21,000 readings, it took 1.5 to 2 seconds, and 2.3 MB.

## Stet's parts

The page uses the starter's look, data_table, tree_view, zoomable, undo, uploads, icons, dialog, toasts, tabs, menus, tooltips, shortcuts and combobox. The map and the charts are its own SVG, since no part draws those. Two parts that might fit were left out:

- **panes** fill a frame of fixed size, and this page grows with the map and becomes one column on a phone.
- **tree_view's movable** would let a stray drag change which cable is blamed. A point is moved in its form instead, and a box only while it feeds nothing.
