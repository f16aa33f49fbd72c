# Reviews

## 2027-01-09, at 1f24391

One small bug was found. No proved rule was seen to fail.

### What was tried

All of it was on the built page, in Chromium.

- 600 random trips of 5 to 9 travelers, with up to three hotels, locks, varied rules and plans made by hand, against a separate checker. No firm tie, rule, capacity or lock was broken, the lists matched what was saved, and Undo brought each plan back. Place the rest asked just when someone lost out, and Suggest always equaled the best possible plan.
- About 390 exactly full hotels built from a known answer, with up to 1,024 travelers. Everyone got a bed. Suggest took about 2 s for 450 in two hotels, and 4 s for 1,024.
- Files that were cut short, doubled, empty or inconsistent, which were all refused. Also odd pasted lines, odd names in the table and the download, printing with long hotel names, and a full storage.
- Double clicks on buttons that remove something, editing someone in a locked room, two tabs, and replacing a trip and getting it back.

### The bug

**On a zoomed board, a traveler who's let go off the board is moved to a place that's out of sight.**

- **Input.** In a window of 1400 by 900, open the example on Rooms. Drag Maya to Room 206, lock the empty Room 208, and press Done. Press Zoom in once, which takes Room 208 out of view. Drag Maya straight to the right, and let go over the side panel, 100 pixels from the window's edge.
- **The right answer.** She stays in Room 206, since she wasn't dropped on any room. That's what the test "someone who's dropped outside every room … stays where they were" asks, though only unzoomed.
- **What it did.** It saved her in the locked Room 208, where she can't be seen and Suggest will leave her. If she's let go over the caption under the board instead, as in that test, she loses her bed. The caption names the destination during the drag, but no message follows. Undo takes it back.

### For the owner to decide

Each was seen, and each is deliberate or a known gap, but could hurt an agent. The worst comes first.

1. **Undo can lose a replaced trip sooner than the page says.** The question says "Undo can bring it back only until this page is closed". But one change in another tab ends the history, and so do 200 more steps, where each Shift and arrow is a step. The old trip is then gone, unless a file was saved. Should the question say so, or the page keep that trip?
2. **A saved trip that can't be read** gives way to the example, and the page has no way to get it back. Should it offer the text as a file?
3. **A list that's numbered as in a chat message books people twice.** Paste "1. Siti Aminah, P, 71", and she's named "1. Siti Aminah". Paste the list again with her as "2. Siti Aminah, P, 71", and she's added again. The dialog says "A row number may come first", but that needs a cell of its own.
4. **Between commas, anything extra becomes part of the name.** "Siti, A1234567, P, 71" is named "Siti, A1234567". Two people on a line, "Siti,F,71, Budi,M,50", become one man of 50. And "Budi, P, 50" is a woman, even if P meant "pria". Should the dialog show the names that it has read?
5. **A lock can leave a unit with no room, and no chain is shown.** Lock a couple in the only room of 4, leave two empty rooms of 2, and tie three others firmly. After Suggest, the card says just "3 travelers have no bed", and Lists gives no reason. The ticket says to count locked rooms like any others, but the brief wants a unit that can't fit shown with its chain.
6. **One firm tie that a lock parts stops Suggest for everyone** in that hotel, or on the buses. This is README.md's open question. The message does name the tie.
7. **Suggest can miss a wish in a group as small as 21,** when there's no bed to spare. It missed one or two in 7 of 145 groups of about 20 to 30, and in 7 of 25 groups of about 40. Of five that were tried again, four met every wish within six presses, and one hadn't after ten. Nothing on the page says that asking again may help.
8. **Very large rooms are slow.** With 450 travelers in two hotels, each with five rooms of 99, Suggest freezes the page for about 25 s.

## 2027-01-09, a second look, at 7c37116

Three small bugs were found. No proved rule was seen to fail. The code hasn't changed since the review above, so its bug and its questions stand.

### What was tried

All of it was on the built page, in Chromium.

- About 3,000 random clicks, drags and form entries, in 12 sittings. Nothing panicked. At the end of each, the lists matched what was saved, and Undo and Redo went through every earlier state.
- 72 groups of 80 to 450 on two to ten buses, built from a known answer. Everyone got a seat, and no firm tie or capacity was broken. Six groups with no seat to spare had one to four wishes missed.
- Place the rest for 450 in two hotels, with a fifth of the rooms and buses locked. It placed everyone, moved nobody, and took about 1 s.
- A change in one tab while another is busy, has a dialog open, or has been left and comes back by the Back button.
- Touch on an emulated phone, with a second finger or a canceled touch during a drag. Also shortcuts inside dialogs, odd ages and room names, and the table's search, sorting and filters.
- Printing to PDF in dark mode, and for 450 travelers.

### The bugs

**1. A change that's made in one tab while Suggest is running in another is lost without a word.**

- **Input.** Start a trip, and paste 450 travelers. Add 120 rooms of 4, a second hotel with copies of them, and 10 buses of 45. In a second window, fill in Add a traveler for Aminah, a woman of 70. Press "Suggest rooms and buses" in the first window, and Add in the second before that finishes.
- **The right answer.** The trip has 451 travelers, or the page says that she wasn't saved. README.md says that several tabs can be open on the trip, and that Suggest leaves the travelers as they were.
- **What it did.** The second window showed Aminah as added. When Suggest finished, both windows had 450 travelers and no message. Undo was disabled in the second, and didn't bring her back in the first. This happened in four tries of four, and not when she was added afterward. It takes quick hands: Suggest ran for 1.1 s, or 4.5 s with the processor slowed four times.

**2. On a zoomed board, a pen that's let go off the board ties someone who's out of sight.** This is like the first review's bug, but with a pen.

- **Input.** In a window of 1400 by 900, open the example on Ties, and press Zoom in once. Take the room pen "Must share", drag from Fatimah, and let go over the side panel, at (1386, 152).
- **The right answer.** No tie is made, since the pen wasn't let go on anyone.
- **What it did.** It saved a tie between Fatimah and Intan, who can't be seen. The panel then shows that tie.

**3. An unmet wish is blamed on firm ties that don't exist.**

- **Input.** Ani and Rina would like to share a room, and have no other tie. The hotel has just two rooms, of 1 bed each. Press Suggest, and open Lists.
- **The right answer.** A true reason, such as that no room has two beds.
- **What it did.** The panel and Lists both say "Firm ties make them 2, too many for any room."

### For the owner to decide

Each was seen, and each may be deliberate, but could hurt an agent. The worst comes first.

1. **"Nothing does." is shown while an elder or a child sleeps alone.** Aminah is 85, uses a wheelchair, and must share a bus with her son. Suggest put her alone in one room, and a boy of 6 with no ties alone in another, and there was no card. Should a bus tie count as looking after her, and should a child alone get a card?
2. **A manifest that's pasted again can miss a correction, or book someone twice.** A line that has gained "kursi roda" is skipped, and nothing says that it differs. But once "Ahmad Fauzi" loses a doubled or a no-break space, he's added again, and the two look the same on the lists. "Ma'rufah" and "Ma’rufah" count as two people as well, and so does someone who has had a birthday.
3. **Only the first printed page of a list names its hotel or its bus.** With 450 travelers in two hotels, a later page of rooms could belong to either. Two buses of 45 print side by side and run on to pages with no heading, so a driver can't be handed just his own list.
4. **Searching Travelers for "Bus 2" finds riders of Bus 1 too.** In the example, after Suggest, it finds 28 of the 30, though 14 are on Bus 2. Aminah, on Bus 1 and in Room 102, comes first.
5. **Suggest can take beds away without a message.** Three who must share a room are split by hand over two rooms of 2, as there's no larger one. Suggest leaves all three with no bed, including an elder. Place the rest asks first in such a case, but if seven would lose out it names only four, "and 3 others".
6. **By default, a family of four can be refused a room.** Tie the mother firmly, as family, to her husband, her son of 10 and her daughter of 8. None gets a bed, and the card says that the daughter and the father "have no family tie". It doesn't say that the brother and sister need one too.
7. **A ring of ties gets no advice.** Four who are tied in a ring, with rooms of 2, are shown three of their four ties, and each says "no split".
