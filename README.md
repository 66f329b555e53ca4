# Fiber Light Level History

A technician's log of optical readings. It compares each home and junction box with its own past, and traces gradual fading to the shared cable or the single household where it most likely begins. It runs in the browser, with no server. It's written in Stet, whose pages are experimental.

    stet run --watch    # serves it
    stet test           # runs the tests
    stet prove          # proves the claims

## Using it

The first visit opens a made-up neighborhood. **Start my own network** clears it, and you add your own boxes and homes.

- **Log reading** on every visit. `21,4` is read as −21.4 dBm, and the form gives its verdict before you save. **Log repair** says which points get a new baseline. At a box that feeds something, it's of the cable or the box, or else of its outputs only.
- Wherever a point is **found by typing**, an exact name comes first, then exact addresses, then the other matches, each in the order that they were added. Case, accents and spaces at the ends don't count.
- The **map** highlights the suspect branch. Cards beside it give the evidence, and say what hasn't been ruled out. Pick any point to see its history. A name of more than 13 characters is labeled with its first six and its last six, and a label that's wider than its marker is squeezed to fit. None is stretched.
- **Read next** names the most useful next reading. If that would narrow down a fault, it gives the levels that decide it, and what follows from each. Its bubble on the map covers no point's marker, name or figure.
- The **timeline** shows what was known on any earlier day, or replays the whole log.
- **Remove**, in a point's menu, works on any home or box. It asks first, and one Undo brings everything back.
- The log is kept only in this browser. The menu has backups and settings, and the **Log** tab has a CSV download.
- Tabs share the log. A change to a point or to the settings is refused if another tab has changed them since it was begun.
- If a tab says that your changes couldn't be saved, and another tab saves meanwhile, the first may stay unable to save. Download the CSV from its **Log**, reload it, and log the missing entries again. Don't restore a backup from that tab, which would replace what the other has saved.

## The rules

1. **A shared cable is blamed only when at least two points beyond it have faded, and no recent reading beyond it is normal.** The box at a cable's far end counts as beyond it. The same rule holds for a box's outputs.
2. **Unmeasured homes are unknown.** So is a point whose last reading is old, came before a repair, or has nothing to be compared with.
3. **A repair starts a new baseline only for the points beyond it.** After a repair of its outputs, a box keeps its own baseline and status.
4. **A drop is never blamed while a neighbor on its box has faded or slipped with it,** unless a point beyond that box's outputs clears them for one of the two.
5. **Removing a box never removes another point, or another point's readings.**
6. **Every point is fed by a box or by the head end.**

A cable that can't be blamed isn't always cleared.

- A faded point's *first faded day* is that of the first reading in its latest unbroken run of faded readings.
- A point's *loss* is how far its latest reading is below its baseline. A normal point has *slipped with* a faded one if its loss is at least half of that point's. It stays Normal, still holds back the blame, and never counts as faded.
- A cable is *cleared for a faded point* only by a normal point beyond the cable that hasn't slipped with it, and meets three conditions. Its latest reading is from the first faded day or later. Its first reading since its last repair, or ever, is from before that day. And it isn't short after a repair.
- A point is *short after a repair* when its latest reading comes after its last repair, hasn't faded, and is at least the fade limit below its strongest reading from any time before that repair. That ends once it's read more than the recent days after its first reading since the repair. Until then it's listed under **Worth another look**, as is a loss that has aged out.
- When no shared cable can be blamed for a faded point, each cable on its route that isn't cleared for it counts the faded points beyond it for which it isn't cleared. The highest count wins, and then the nearest cable. With two or more, that cable is **On hold**. With one, the nearest of those cables that has a point beyond it that slipped with the faded one is On hold. If there's none, a home is the suspect, and a box needs a second point. If every cable is cleared, the readings disagree. So a box can have two cards: one for its own reading, and one for homes that faded later.
- A cable that isn't cleared for a faded point is never "Normal light" on the map. It's **Not ruled out** on the card that the point is traced to, unless it's that card's subject. Those beyond the subject, drops included, have a line of their own.
- **One limit:** a home that was connected after a fade began, but before the fade was first read, can still clear its street. Its baseline already has the loss in it, and the log can't show that.

A box's *outputs* are whatever its branches share after the place where it's read: splitter, connectors, and cables that leave together. All that the box feeds, directly or not, is beyond them. The box itself isn't.

- They're *in question* when, for some faded point beyond them, the box is the only point that clears its own cable. Otherwise they play no part in any finding.
- Outputs in question are one more shared cable, just after the cable into the box. They're blamed, cleared, counted, put on hold and not ruled out by the same rules, ties included.
- Their card names the box's reading, says what to check there, and opens **Log a repair** with the outputs chosen. The map marks the box and shades what it feeds, and the cable into the box keeps its own look. Outputs that are in question and not blamed get a ring in the look of **Not ruled out**.
- **One limit:** two drops that are each bad look like bad outputs until a neighbor reads normal.

An **On hold** card names the points that slipped, with their losses, offers **Log a repair**, and gives the last day on which the reading that holds back the blame is recent. Where a normal reading could have slipped, **Read next** gives the level that it takes to clear for all the card's faded points, and promises no clearing at or below that.

A point is *in doubt* when one of its readings since its last repair is at least the fade limit above that reading's baseline, and the point has no normal reading from a later day. The log can't tell a typo from a repair that nobody logged, so this is only a warning, and changes no status, baseline, finding or suggestion.

- Doubt doesn't age out. The timeline goes by what was known on the day shown.
- The point is listed under **Worth another look**, after any other remark on it. The line gives the level, date and gain of its strongest such reading, and says to erase that if it's mistyped, or else to log the repair.
- A finding's card that names the point as faded, or as having read normal, says that a reading there is in doubt. That includes a point that slipped, a box whose outputs the card is about, and a faded point that a cable is cleared "but not for".
- **One limit:** a mistyped first reading, or a typo that's repeated on a later day, isn't caught.

When a box is *removed*, the points that it fed directly are fed by its own feeder, or by the head end, on earlier days too. They keep their names, addresses and histories, and all that they feed. The question names them and that feeder, and counts the entries that are erased.

- The box's own readings are erased. A home, or a box that feeds nothing, takes its repairs with it too.
- **The repairs at a box that feeds something are kept,** since they're in the histories beyond it and set those baselines. Each, whether of the cable or the outputs, becomes a repair at every point that the box fed directly, with the same date and time, and a note that names the box. So it counts for the same points as before. From then on, each of those is an entry of its own, to erase or to move with its point.
- Nothing is removed if another tab has changed the box's name, address or route since the question was asked, or has changed the points that it feeds directly in any way: added, moved, removed, replaced or renamed one, or corrected its address. An entry that's logged meanwhile doesn't stop it, even at the box itself, as with a home. Removing a box changes the route of all that's beyond it, so a form or a question that's open for one of those in another tab has to be begun again.

The spec leaves these open too.

- A *baseline* is a point's strongest reading from an earlier day, since its last repair. It has *faded* at 2 dB below that, and a reading is *recent* for 30 days. Both numbers are settings.
- "No recent reading" is taken literally. A normal reading holds back the blame for its 30 days, even if that point has since faded or been repaired. If the cable isn't cleared either, the page shows it as **On hold**, names the reading, and says why it doesn't clear the cable.
- Of several cables that could be blamed, the suspect is the one that explains the most faded points, and then the one nearest to them.
- The reading that holds back the blame is the newest normal one beyond the cable. A hold for just one faded point ends when no slip is recent, so if that day comes sooner, the card gives it too.
- A card's faded points, for **Read next**, are those traced to it. If a reading that clears for them could still slip with a point on another card, it says "perhaps not for" that one. If what a faded reading points to depends on who has slipped with it, each range of levels has its own line.
- A repair of a box's outputs is listed in that box's panel too, though it doesn't count for the box.
- The next reading is the one that most evenly splits the places where a fault could be, weighted by the homes at stake. For a cable on hold whose box hasn't faded, it's one that could clear that cable, if there is one. Only a point that could meet the three conditions is asked to narrow down a fault, and not one that has faded or was read today. One that's short after a repair is asked last, and one that has slipped after those that would tell as much. Once a cable is blamed, its box has faded and all before it are cleared, the fault needs no more readings.
- An entry dated after today, as a wrong clock leaves, is listed in the **Log** and doesn't count until its day.
- Moving a point only corrects the drawing, for the past too, so its readings count on its new street. It keeps its own entries, and the repairs that count for it are those on its new route.

## What's proved

These hold for every network, log, day and setting. They're about the rules and the map's geometry, in site/src/rules and site/src/drawing, and say nothing of a call that panics. What the page shows, saving, Undo and two tabs at once are only tested.

How points are judged:

- **Faded and normal.** A reading has faded exactly when it's at least the limit below one from an earlier day, with no repair between them. It's normal exactly when it has such a reading to be compared with, and hasn't faded.
- **Rule 2.** A point is normal, or faded, exactly when its latest reading says so, is recent, and has no repair after it. Otherwise it's unknown, and the right reason is given. Only a normal point clears a cable, and one that has never been measured holds back no blame.
- **Histories.** A point's history is exactly its own readings and the repairs that it's beyond, oldest first. A new entry goes after those of the same minute. The baseline is the strongest reading from an earlier day with no repair after it.
- **Rule 3.** Once a repair is logged, even late, a point beyond it is judged only by the entries after the repair. No other point's status or baseline changes, not even the box's own if the repair is of its outputs, and nothing changes on an earlier day. The blame for a neighbor's fading may move, and a normal reading from before the repair still holds back the blame while it's recent.
- **Doubt.** On any day, a point is in doubt exactly when the rule above says so, and the reading that's given for it is its strongest such reading.
- **The preview** in the form has the baseline and the verdict that the reading gets when it's saved to the same log, on its own day and every later one.

Where the blame goes:

- **Rule 1** holds for cables and for outputs. If any on a faded point's route can be blamed, one of them is, and none of the others explains more faded points. Every faded point is traced to a finding, and nothing else is reported.
- **Clearing.** A point clears a cable or outputs for a faded point exactly when it's beyond them, is normal, hasn't slipped with it and meets the three conditions above. "Slipped", "first faded day" and "short after a repair" are proved to mean what the rules above say.
- **Outputs** are in question exactly when, for a faded point beyond them, the box clears its own cable and no point beyond them does. No finding is about outputs that aren't in question.
- **When no shared cable can be blamed** for a faded point, the readings disagree exactly when its whole route is cleared for it. Otherwise a cable that isn't cleared for it goes on hold if it counts two or more faded points, and it's one with the highest count. Failing that, there's a hold exactly when such a cable has a point beyond it that slipped with the faded one, and the hold is on one that has. Outputs in question count as cables here.
- **Rule 4** holds, whether or not the outputs are in question. A home is blamed only if it has faded. Every cable that it shares with another faded point is then cleared for one of the two, and every cable that it shares with a point that slipped with it is cleared for the home. Homes that the head end feeds directly share no cable, so each is judged alone.
- **The map.** A cable's look is "Suspect" exactly when it's blamed, "Normal light" exactly when a point beyond it is normal and it's cleared for every faded point beyond it, and "Unknown" exactly when all beyond it are unknown. A box has a ring exactly when its outputs are in question, and the ring is "Suspect" exactly when they're blamed. Only what's blamed has a shaded branch, which covers every point beyond it that's on the map.
- **Read next** has just one proved part: it promises clearing only for a loss that's too small to count as faded, or to slip with any of the faded points that it's worked out for. Choosing those points, the level that's shown, and that such a reading does clear the cable are only tested.

Finding a point:

- Only another exact name is offered ahead of an exact name, and only an exact name or address ahead of an exact address. If there's either, one is offered. What counts as exact, the other matches and the order of ties are only tested.

What a change does:

- **Erasing** takes out just the entry that's asked for, and changes no point whose history didn't have it. Erasing what was just logged puts every point back as it stood.
- **Correcting a point** changes no entry, and no other point's status or baseline. A moved point follows the repairs on its new route, and one that's only renamed keeps its status and baseline. It's accepted exactly when the point is unchanged, no other has the name, its feeder is the head end or another box, and it isn't being moved while it feeds others.
- **Removing a point** keeps rules 5 and 6: just that point and its readings go, and what it fed gets its feeder. Every other point keeps its name and address, and on every day its status, its baseline, and the times and levels in its history. The findings may change. A point that feeds nothing takes just its own entries. Otherwise, the notes on repairs, and which point each is listed at, are only tested.
- **A removal is accepted** exactly when the point is unchanged, and feeds directly just the points that the question was about, in the same order and each unchanged. No other point gets a new feeder.
- **Changing the settings** is accepted exactly when they're unchanged.
- A correction, a removal or a change of settings that's refused changes nothing, and rule 6 always holds.

"Unchanged" means the same as when the form or the question was opened. For a point, that covers its id, kind, name, address and route, and not what has been logged at it since.

It's also proved, on Stet's experimental model of pages, that starting afresh, loading the example, restoring a backup and removing a point all ask first. Undo and Redo don't ask.

## What's checked at run time

- A saved log or a backup is read only if its network is a tree, its entries are in order and at points that exist, and its levels and limits are in range.
- A backup is also refused if two of its entries share an id. A saved log like that is renumbered as it's read, which is proved to change only the ids. The page itself is proved never to give a new entry an id that's in use.

## What's only tested

A separate, slow model is compared with every status, baseline, shortfall, doubt, finding and look on generated networks of seven points. It varies the day and both limits, and follows erasures, moves and removals. It also checks which cables and outputs each card calls cleared or not ruled out, and which points it names as having slipped. The page's map, cards and shortfalls are compared with it on 72 of those networks. On 96, so are the doubts that the page lists, and each card's warnings with the points that its own words name.

- Which cable or outputs are the suspect, or on hold, when several explain as much or have a slip beyond them, and that a faded home with a count of one and no such slip is always blamed. The model checks both.
- That the views hand the rules the right log, day and entry, and draw what comes back. No proof says what a view draws.
- That every point has a place on the map, that a shaded branch touches no other point's marker, and that the Read next bubble covers no point. These are tried on generated networks.
- The choice of the next reading, the order of the findings, the figures under **Worth another look** and the losses there that have aged out, when two names count as the same, and which point a name in a form means. What a suggestion promises is checked by logging a reading on each side of each level that it gives, and that one is made when a reading could clear a cable on hold or before a finding, by logging one at each point.
- The page's wording, the map's labels and their widths, the last day of a hold, its forms, saving, Undo, backups and two tabs at once. The tests use a simulated browser and Chromium, and no other browser has been tried. Most page tests fake the measuring of labels, which would otherwise move them all to Chromium.

With 534 points and 8,000 readings, saving one more took about a quarter of a second in desktop Chromium, and the log took 0.8 MB of the browser's roughly 5 MB. With 2,144 points and 21,000 readings, which take 2.3 MB, an Undo or Redo took under a second with few faults, about 1.3 seconds with half the streets blamed, about 2 seconds with 900 findings, and 2.5 with some 250 points in doubt as well. Removing a box from a network of that size, with few faults, took just over a second.

## Stet's parts

The page uses the starter's look, data_table, tree_view, zoomable, undo, uploads, icons, dialog, toasts, tabs, menus, tooltips, shortcuts and combobox. The map and the charts are its own SVG, since no part draws those. Two parts that might fit were left out:

- **panes** fill a frame of fixed size, and this page grows with the map and becomes one column on a phone.
- **tree_view's movable** would let a stray drag change which cable is blamed. A point is moved in its form instead, and a box only while it feeds nothing.
