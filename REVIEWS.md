# Reviews

## 2027-01-09, at 1f24391

One small bug was found. No proved rule was seen to fail.

### What was tried

All of it was on the built page, in Chromium.

- 600 random trips of 5 to 9 travelers, with up to three hotels, locks, varied rules and plans made by hand, against a separate checker. No firm tie, rule, capacity or lock was broken, the lists matched what was saved, and Undo brought each plan back. Place the rest asked just when someone lost out, and Suggest always equaled the best possible plan.
- About 390 exactly full hotels built from a known answer, with up to 1,024 travelers. Everyone got a bed. Suggest took about 2 s for 450 in two hotels, and 4 s for 1,024.
- Files that were cut short, doubled, empty or inconsistent, which were all refused. Also odd pasted lines, odd names in the table and the download, printing with long hotel names, and a full storage.
- Double clicks on buttons that remove something, editing someone in a locked room, two tabs, and replacing a trip and getting it back.

### The bug

**On a zoomed board, a traveler who's let go off the board is moved to a place that's out of sight.**

- **Input.** In a window of 1400 by 900, open the example on Rooms. Drag Maya to Room 206, lock the empty Room 208, and press Done. Press Zoom in once, which takes Room 208 out of view. Drag Maya straight to the right, and let go over the side panel, 100 pixels from the window's edge.
- **The right answer.** She stays in Room 206, since she wasn't dropped on any room. That's what the test "someone who's dropped outside every room … stays where they were" asks, though only unzoomed.
- **What it did.** It saved her in the locked Room 208, where she can't be seen and Suggest will leave her. If she's let go over the caption under the board instead, as in that test, she loses her bed. The caption names the destination during the drag, but no message follows. Undo takes it back.

### For the owner to decide

Each was seen, and each is deliberate or a known gap, but could hurt an agent. The worst comes first.

1. **Undo can lose a replaced trip sooner than the page says.** The question says "Undo can bring it back only until this page is closed". But one change in another tab ends the history, and so do 200 more steps, where each Shift and arrow is a step. The old trip is then gone, unless a file was saved. Should the question say so, or the page keep that trip?
2. **A saved trip that can't be read** gives way to the example, and the page has no way to get it back. Should it offer the text as a file?
3. **A list that's numbered as in a chat message books people twice.** Paste "1. Siti Aminah, P, 71", and she's named "1. Siti Aminah". Paste the list again with her as "2. Siti Aminah, P, 71", and she's added again. The dialog says "A row number may come first", but that needs a cell of its own.
4. **Between commas, anything extra becomes part of the name.** "Siti, A1234567, P, 71" is named "Siti, A1234567". Two people on a line, "Siti,F,71, Budi,M,50", become one man of 50. And "Budi, P, 50" is a woman, even if P meant "pria". Should the dialog show the names that it has read?
5. **A lock can leave a unit with no room, and no chain is shown.** Lock a couple in the only room of 4, leave two empty rooms of 2, and tie three others firmly. After Suggest, the card says just "3 travelers have no bed", and Lists gives no reason. The ticket says to count locked rooms like any others, but the brief wants a unit that can't fit shown with its chain.
6. **One firm tie that a lock parts stops Suggest for everyone** in that hotel, or on the buses. This is README.md's open question. The message does name the tie.
7. **Suggest can miss a wish in a group as small as 21,** when there's no bed to spare. It missed one or two in 7 of 145 groups of about 20 to 30, and in 7 of 25 groups of about 40. Of five that were tried again, four met every wish within six presses, and one hadn't after ten. Nothing on the page says that asking again may help.
8. **Very large rooms are slow.** With 450 travelers in two hotels, each with five rooms of 99, Suggest freezes the page for about 25 s.
