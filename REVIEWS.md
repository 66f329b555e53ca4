# Reviews

## 2027-01-08, at 56b4f32 (after "Let us remove a box that still feeds homes")

Two small bugs were found. No status, finding or Read next promise was wrong.

**What I tried,** on the built page in Chromium:

- A model of my own, written from README.md, against 893 random networks with 1,786 box removals: statuses, findings, an earlier day and Undo. It also checked some 4,600 levels at the edges of Read next's promises. Nothing differed.
- Removing a box from the map, the outline, the Log, an earlier day and a phone's screen; one box after another, with repairs; and while a second tab was changing things.
- Full storage, a saved log cut short, damaged backups, odd levels, settings and names, double clicks, the keys, and the CSV.
- About 2,200 points and 20,000 entries. A removal took 1.5 s with few faults, and 7 s with 627 findings on chains of 16 boxes.

The cases below use the ticket's network, unless they name another. CEO feeds CTO1 (homes A to D) and CTO2 (E and F), and every point read −20 a hundred days ago.

### Bugs

1. **A box is removed though another tab has changed which points it feeds.**
   - Input: in tab 2, add a home G to CTO1. In tab 1, choose Remove at CTO1, which asks about "A, B, C, D, and G". In tab 2, press Undo, and add a home H to CTO1. In tab 1, confirm.
   - Right answer: nothing is removed, and the page says why, as the ticket and README.md both require.
   - What it did: it removed CTO1 with no message, and H, which the question never named, is fed by CEO. The same happens if tab 2 instead restores another network's backup, which has the same boxes in the same order but four other homes on CTO1. That network loses its CTO1 and the box's reading.
2. **A name of 12 characters can lose its end on the map, so two homes get the same label.**
   - Input: one box that feeds "RUA GOMES 12", "RUA GOMES 13" and "RUA GOMES 14", in a window 1,400 pixels wide.
   - Right answer: each name can be read whole. The ticket shortens only names of more than 13 characters, and does so to tell neighbors apart.
   - What it did: each label runs under the next, so the first two both read "RUA GOMES 1". "Rua Gomes 12", in small letters, just fits.

### For the owner to decide

I saw each of these. They may well be intended, and README.md gives most of them, but each could hurt a user.

1. **A removal can erase more readings than its question said.** While it says "erases 1 entry" for CTO1, log two readings at CTO1 in another tab. Confirming erases all three, and neither tab says so. Should a new entry at the box count as "changed the box"?
2. **Undo is forgotten after a reload, or as soon as another tab saves.** A removed box's readings then come back only from a backup. README.md says just "one Undo brings everything back", and the page gives no warning.
3. **A removed box's repair follows a home to another street.** Log a repair at CTO1 50 days ago, and −23 at A 40 days ago and yesterday. Move A to CTO2, and it's Faded. Remove CTO1 first and then move A, and it's Normal, by a repair on a street that it was never on.
4. **Such a repair reads as work on the home's own drop.** A's panel says "Repaired the drop to A", and only the note names the box. After CEO and then CTO1 are removed, a repair made at CEO has the note "Logged at CEO" and also "Logged at CTO1".
5. **Removing the last box on a route blames every faded home by itself.** With A to D at −24, remove CEO and CTO1. There are four suspect drops, each saying "It shares no cable with any other point". If the box was only sealed up, that's false, and the question doesn't warn of it.
6. **A home that was connected after a fade began clears its street.** A new home G on CTO1 reads −24 ten days ago and yesterday, and A and B read −24 two days ago. The page blames the drops to A and B.
7. **A tab that couldn't save stays unable to, once another tab has saved.** It says so, but goes on taking readings and showing findings from them, which aren't in the saved log.
8. **Show doesn't move a map that's zoomed in.** In the example, zoom in twice and press Show on the card for CTO Ipês. Its panel opens, but the map stays on CTO Pitangas, where another finding's red cable is in view.

## 2027-01-08, at 9c7cb9f (a second look, where the first didn't go)

Two more small bugs were found. Nothing was lost, and nothing panicked. The code hasn't changed, so the two bugs above are still open.

**What I tried,** on the built page in Chromium:

- 535 random steps through the forms, Erase, Undo, Redo, moves, removals, settings and the timeline. After each, the map, cards, charts, outline or Log on screen was compared with a fresh tab's. Nothing differed.
- A browser killed just after a save, and a tab that was frozen, or left and reached again by Back, while another saved.
- A page left open over midnight in São Paulo's time zone, half-typed and impossible dates, and shortcuts pressed inside a form.
- Finding a point by its address, the Log's search, sorting, filter and pages, and odd characters through a reload and a backup.
- Double taps and long names on a phone's screen, a chain of 14 boxes, and Replay on large logs.

The cases use the same network as above, unless they name another.

### Bugs

1. **Typing a home's exact address can log the reading at another home.**
   - Input: one box feeds Silva, at "Rua das Flores, 120", and Souza, added later, at "Rua das Flores, 12". Both read −20 a hundred days ago. In Log reading, type `Rua das Flores, 12`, Enter, `24`, Enter.
   - Right answer: the reading is Souza's. The field finds points by address, only Souza has that one, and an exact name does come first.
   - What it did: Enter chose Silva, the reading was saved there, and the page says "Suspect the drop to Silva". The field does change to "Silva" before the save, but the address is no longer shown. Find a home or box opens Silva too.
2. **The map's Read next bubble covers the losses of other homes.**
   - Input: yesterday A read −20, and B, D, E and F read −24. Remove CTO1, so that CEO feeds both homes and a box. Read next is at CTO2.
   - Right answer: B and D each show "−4.0 dB", as the other faded homes do.
   - What it did: in a window 1,400 pixels wide, the bubble hides B's minus sign, so it reads "4.0 dB". At 390 pixels it hides D's whole figure, and the foot of its name. The cards and the outline aren't affected.

### For the owner to decide

I saw each of these. They follow README.md, or it's silent, but each could hurt a user.

1. **A morning's reading clears a street that fades that afternoon.** Yesterday C read −20 at 08:00, and A and B read −24 at 17:00 and 17:10. The page blames both drops, says that C "clears the cable into CTO1", and sends the next reading to CEO. Should the times in the log count?
2. **A repair that didn't work ends as "No fading found".** A to D read −24 45 days ago, CTO1 was repaired 40 days ago, and they read −24 again 39 days ago and yesterday. All four are Normal, and nothing is under Worth another look, though the light never came back.
3. **A reading that's far too strong clears its street.** A and B read −24 two days ago. Type `2,4` for `24` at C, dated yesterday. The form says to check the number, but once it's saved, the blame moves from the cable to the drops to A and B, and no card doubts it. C's next reading of −20 is Faded by 17.6 dB.
4. **Moving a faded home can make it Normal.** A read −24 40 days ago and yesterday, and CTO2 was repaired 50 days ago. Move A to CTO2, and the page says "No fading found". The form doesn't mention that the new street's repair will reset A's baseline.
5. **Restoring an old backup doesn't say that it's old.** With 38 entries in the log and 9 in the backup of the same network, it asks "Restore Net? This removes Net and all its readings from this browser", with no date or count for either. Undo brings them back only until a reload.
6. **After a first round of readings, there's no Read next.** With every point read just once, 20 days ago, all nine are unknown and none is suggested, though a reading at any of them would give a verdict.
7. **Replay is slow on a large log.** Two years took 20 s with 548 points and 7,680 readings, and two minutes with 2,192 points and 20,480 readings.
