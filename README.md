# Fiber Light Level History

This page is for a technician who looks after a small fiber network. On each visit, you log how strong the light is at a home or a junction box. The page compares each place with its own past, and when light is being lost, it shows the cable or the household where that most likely begins. It also says where one more reading would help most.

It runs in the browser, with no server. It's written in Stet, whose pages are experimental.

## Try it

Run `stet run --watch` in this folder, and open the address that it prints. The first visit shows a made-up neighborhood.

1. Press **Start my own network**, and then **Start empty**.
2. Press **Add the first box**, name it `Corner`, and save.
3. Pick Corner on the map, and use **Add home** to add `Silva` and then `Souza`.
4. Use **Log reading** to log a level of `20` at each of the three, with the date set to yesterday. The page reads that as −20 dBm, and now has something to compare with.
5. Log `23` at Silva, with today's date. That's 3 dB weaker, and the page says "Suspect the drop to Silva", which is that home's own cable.
6. Log `23` at Souza too. Two neighbors have now lost light, so the page says "Suspect the cable into Corner".

Below that, it says "Read next at Corner". A reading there of −22.0 dBm or weaker would back up the case against that cable, and one stronger than −21.5 dBm would clear it. Once you've mended a fault, tell the page with **Log repair**.

## The rules

SPEC.md is the owner's brief, and these rules also settle what it leaves open. A term is in *italics* where it's explained, and the six sentences in bold must always hold.

### The network

Light starts at the *head end*, and passes through junction boxes to homes. A box or a home is a *point*. **Every point is fed by a box or by the head end,** which is its *feeder*. The cable into a home is its *drop*, and the cable into a box is a *shared cable*.

A box's *outputs* are whatever its branches share after the place where it's read: splitter, connectors, and cables that leave together. A point's *route* is the cables and outputs that its light passes through, and the point is *beyond* each of those. So a box is beyond the cable into it, but not beyond its own outputs.

### Readings and repairs

An *entry* in the log is a reading or a repair. One that's dated after today, as a wrong clock leaves, is listed in the Log tab and doesn't count until its day.

A reading's *baseline* is its point's strongest reading from an earlier day, since its last repair. The reading has *faded* if it's at least the *fade limit* below that, and is *normal* otherwise. With no baseline, it's neither. The form gives this verdict before you save, and reads `21,4` as −21.4 dBm. A reading is *recent* for 30 days, and the fade limit is 2 dB. Both numbers are settings.

A point is faded or normal if its latest reading is, and its *loss* is how far that reading is below its baseline. **Unmeasured homes are *unknown*.** So is a point whose latest reading isn't recent, came before a repair, or has no baseline. Which of these a point is, and why, is its *status*. A loss that's too old to count is still listed beside the map, under *Worth another look*.

**A repair starts a new baseline only for the points beyond it,** and its form says which those are. At a box that feeds something, a repair is of the cable or the box, or else of the outputs only. After a repair of its outputs, the box keeps its own baseline and status, though its panel lists the repair.

A new baseline could hide a repair that didn't work. So a point is *short after a repair* when its latest reading comes after its last repair, hasn't faded, and is at least the fade limit below its strongest reading from any time before that repair. That ends once it's read more than 30 days after its first reading since the repair, or however many days a reading stays recent. Until then, it's listed under Worth another look.

### Clearing a cable

A normal reading speaks for a cable only if it would have shown the fading. A faded point's *first faded day* is that of the first reading in its latest unbroken run of faded readings. A normal point has *slipped with* a faded one if its loss is at least half of that point's. It stays normal, and never counts as faded.

A normal point beyond a cable or outputs *clears* them for a faded point when all of these are true:

- It hasn't slipped with that point.
- Its latest reading is from the first faded day or later.
- Its first reading since its last repair, or ever, is from before that day.
- It isn't short after a repair.

A box's outputs are *in question* when, for some faded point beyond them, the box is the only point that clears its own cable. They then count as one more shared cable, just after the cable into the box, and all that's said below of a cable holds for them. Otherwise they play no part.

### Where the blame goes

Each faded point is traced to a *finding*, which says where its fading most likely begins.

**A shared cable is *blamed* only when at least two points beyond it have faded, and no recent reading beyond it is normal.** That's taken literally: a normal reading holds back the blame while it's recent, even if its point has slipped, or has since faded or been repaired. Of several cables that could be blamed, the suspect is the one that explains the most faded points, and then the one nearest to them.

If none can be blamed for a faded point, the page looks at the cables on its route that aren't cleared for it. Each counts the faded points beyond it that it isn't cleared for, and the first of these that fits is the finding:

1. If there's no such cable, the readings disagree.
2. If any counts two or more, the one with the highest count is *on hold*. A tie goes to the nearest.
3. If any has a point beyond it that slipped with the faded one, the nearest of those is on hold.
4. Otherwise a home's drop is blamed, and a box needs a second point.

So a box can have two findings: one for its own reading, and one for homes that faded later. Homes that the head end feeds share no cable, so each is judged alone. **A drop is never blamed while a neighbor on its box has faded or slipped with it,** unless a point beyond that box's outputs clears them for one of the two.

There are two things that the log can't show. Two drops that are each bad look like bad outputs until a neighbor reads normal. And a home that was connected after a fade began, but before the fade was first read, can clear its street, since its baseline already has the loss in it.

### The cards and the map

Each finding has a *card* beside the map, which gives the evidence. Any other cable that isn't cleared for a point that's traced to it is listed as "Not ruled out". Those beyond the card's own cable, drops included, have a line of their own.

A card on hold names the newest normal reading beyond the cable, says why that doesn't clear it, and gives the last day on which it's recent. A hold for just one faded point ends when no slip is recent, so if that day comes sooner, the card gives it too. It also names the points that slipped, with their losses, and offers to log a repair. A card about outputs names the box's reading, says what to check there, and opens the repair form with the outputs chosen.

The map highlights what's blamed, and shades the points beyond it. A cable that isn't cleared for a faded point is never drawn as "Normal light". Outputs in question get a ring around their box, in the look of "Suspect" if they're blamed and "Not ruled out" otherwise, and the cable into the box keeps its own look.

A name of more than 13 characters is labeled with its first six and its last six. A label that's wider than its marker is squeezed to fit, and none is stretched. Pick any point to see its history. The timeline shows what was known on any earlier day, or replays the whole log.

### The next reading

*Read next* names the reading that most evenly splits the places where a fault could be, weighted by the homes at stake. Its bubble on the map covers no point's marker, name or figure.

- For a cable on hold whose box hasn't faded, it names a reading that could clear that cable, if there is one.
- To narrow down a fault, it asks only a point that could meet the last three conditions for clearing, and not one that has faded or was read today. One that's short after a repair is asked last, and one that has slipped is asked after those that would tell as much.
- A fault needs no more readings once its cable is blamed, its box has faded and all before it are cleared.

If the reading would narrow down a fault, the page gives the levels that decide it, and what follows from each. Where a normal reading could have slipped, it gives the level that it takes to clear for all the faded points that are traced to that finding, and promises no clearing at or below that. If a stronger reading could still slip with a point on another card, it says "perhaps not for" that one. If what a faded reading points to depends on who has slipped with it, each range of levels has its own line.

### Readings that are too strong

A point is *in doubt* when one of its readings since its last repair is at least the fade limit above that reading's baseline, and the point has no normal reading from a later day. The log can't tell a typo from a repair that nobody logged, so this is only a warning, and changes no status, baseline, finding or suggestion. Doubt doesn't age out. A mistyped first reading isn't caught, and nor is a typo that's repeated on a later day.

The point is listed under Worth another look, after any other remark on it. The line gives the level, date and gain of its strongest such reading, and says to erase that if it's mistyped, or else to log the repair. Each card that names the point as faded, or as having read normal, warns of it too. That includes a point that slipped, a box whose outputs the card is about, and a faded point that a cable is cleared "but not for".

### Searching for, moving and removing a point

Wherever you find a point by typing, an exact name comes first, then exact addresses, then the other matches, each in the order that they were added. Case, accents and spaces at the ends don't count. A point can't be given a name that another has.

Moving a point only corrects the drawing, for the past too. It keeps its own entries, its readings count on its new street, and the repairs that count for it are those on its new route. A box can be moved only while it feeds nothing.

You can remove any point from its menu, which erases its own readings. **Removing a box never removes another point, or another point's readings.** The points that it fed directly get its feeder, on earlier days too, and keep their names, addresses, histories and all that they feed. The page asks first, naming those points and that feeder, and counting the entries that will be erased.

A point that feeds nothing takes its repairs with it. The repairs at any other box are kept, since they set the baselines beyond it. Each, whether of the cable or the outputs, becomes a repair at every point that the box fed directly, with the same date and time, and a note that names the box. From then on, each of those is an entry of its own, to erase or to move with its point.

### Saving, Undo and other tabs

The log is kept only in this browser. The menu has backups and settings, and the Log tab has a CSV download. A saved log or a backup is read only if its network is a tree, its entries are in order and at points that exist, and its levels and limits are in range. If two entries share an id, a backup is refused, and a saved log is renumbered.

One Undo takes back one whole change, even a removal. It remembers only this tab's last 50 changes, and forgets them all when you reload or close the tab, or when another tab saves. After that, only a backup can bring back what was erased.

Tabs share the log. A change to a point or to the settings is refused if another tab has changed them since it was begun. For a point, that means its name, address, kind or route, so removing a box stops any form or question that another tab has open for a point beyond it. A removal is also refused if a point that the box feeds directly has been added, moved, removed, replaced, renamed or given a new address. An entry that's logged meanwhile stops nothing, even at the point that's being removed.

If a tab says that your changes couldn't be saved, and another tab saves meanwhile, the first may stay unable to save. Download its CSV, reload it, and log the missing entries again. Don't restore a backup from that tab, which would replace what the other has saved.

## What's proved, and what's only tested

The six rules in bold are proved for every network, log, day and setting. So is the way that a point is judged, what clears a cable, and what each change does to the log. What the page shows and says is only tested, and so are the choice of the next reading, ties between cables, saving, Undo and two tabs at once. The checks on a saved log or a backup are made each time that one is read.

`stet prove` proves the claims, and `stet test` runs the tests.

### The proofs

They're about the code in site/src/rules and site/src/drawing, and say nothing of a call that panics.

- Faded, normal, unknown, baseline, first faded day, slipped, short after a repair, clears, in question and in doubt each mean just what the rules say. An unknown point is given the right reason, and a point in doubt its strongest such reading.
- A point's history is exactly its own readings and the repairs that it's beyond, oldest first. A new entry goes after those of the same minute, and gets an id that isn't in use. Renumbering changes only the ids.
- After a repair, even one that's logged late, a point beyond it is judged only by later entries. No other point's status or baseline changes, and nothing changes on an earlier day.
- The form's baseline and verdict are those that the reading gets when it's saved to the same log.
- Every faded point is traced to a finding, and nothing else is reported. If any shared cable on its route can be blamed, one is, and no other of them explains more. Otherwise the first three numbered steps decide, apart from which cable is nearest. A home is blamed only if it has faded.
- A cable is drawn as "Suspect" exactly when it's blamed, as "Normal light" exactly when a point beyond it is normal and it's cleared for every faded one, and as "Unknown" exactly when all beyond it are unknown. The rings follow their rule. Only what's blamed is shaded, and the shading covers every point beyond it that's on the map.
- Read next promises clearing only for a loss that's too small to fade, or to slip with any of the faded points that it's worked out for.
- A search offers an exact name or address if there is one, and puts nothing else ahead of them, nor an address ahead of a name.
- Erasing takes out just that entry, and changes no point whose history didn't have it. Erasing what was just logged puts every point back as it stood.
- Correcting a point changes no entry, and no other point's status or baseline. A moved point follows the repairs on its new route, and a renamed one stands as it did.
- After a removal, every other point keeps its name and address, and on every day its status, its baseline, and the times and levels in its history. Only the points that were asked about get a new feeder, and a point that feeds nothing takes just its own entries. The findings may change.
- A correction, a removal or a change of settings is accepted exactly when the rules allow it, and changes nothing if it's refused.
- Starting afresh, loading the example, restoring a backup and removing a point all ask first, though Undo and Redo don't. This one rests on Stet's experimental model of pages.

### The tests

On generated networks of seven points, a separate, slow model is compared with how each point is judged, each finding, and how each cable is drawn. It varies the day and both limits, and follows erasures, moves and removals. It's what checks the ties between cables, that step 4 always blames the drop, and which cables and slipped points a card names. The page itself is compared with it on 72 networks, and its warnings of doubt on 96.

What Read next promises is tested by logging a reading on each side of each level that it gives. Generated networks also test that every point has a place on the map, and that no shading or bubble covers a point that it shouldn't.

The rest is tested by examples. That includes the order of the findings, the last day of a hold, the figures and old losses under Worth another look, a removed box's repair notes and where they're listed, which names count as the same, the order of a search's ties and other matches, and the example above. The tests use a simulated browser and Chromium, and no other browser has been tried. Most page tests fake the measuring of labels, which would otherwise move them all to Chromium.

## Size and speed

These were measured in desktop Chromium, which stores about 5 MB. A log of 534 points and 8,000 readings took 0.8 MB, and saved one more in a quarter of a second. One of some 2,100 points and 21,000 readings took 2.3 MB. With few faults, an Undo there took under a second, and removing a box just over one. With 840 findings and 210 warnings of doubt, they took between two and three and a half seconds.

## For programmers

The page starts in site/src/app.stet. Beside it, rules/ judges the log, wording/ puts the answers into sentences, drawing/ has the geometry, and views/ shows it all. The code calls a cable or outputs a *segment*, and a faded point with its route a *trail*.

The page uses Stet's look, data_table, tree_view, zoomable, undo, uploads, icons, dialog, toasts, tabs, menus, tooltips, shortcuts and combobox. The map and the charts are its own SVG, since no part draws those. It leaves out panes, which fill a frame of fixed size, since this page grows with the map and becomes one column on a phone. It also leaves out tree_view's movable, which would let a stray drag change which cable is blamed.
