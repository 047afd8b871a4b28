# Reviews

## 2027-01-08, at 65426de

One small bug. I found no wrong number, lost work or crash.

### What I tried
All of this was typed into the built program.
- 400 runs of 60 random steps in walls crowded with windows: trying sizes, editing, ticking, deleting and undoing, with shared walls and unheated rooms. Every saved house, and every upgrade's line in the comparison after reopening, matched a separate model with losses in exact fractions.
- 400 runs of 600 random keys, pastes and clicks, in terminals from 30 to 200 columns wide and 7 to 50 lines tall. Each ended normally, and its file opened again.
- A window that exactly fills its wall, one 0.01 m² larger, correcting a window under its upgrade, and a long name with control characters.
- Files that are cut short, empty, doubled, misspelled, linked or replaced while in use, or that have a size that doesn't fit. Two copies at once, and closing the terminal just after a change.
- 100 rooms, up to 99 of them unheated, with the largest and smallest walls. Starting, changing and saving took under 1 s with 100 upgrades, and 9 s with 1,000.

### Bugs
1. **A whole number with zeros after the comma is refused (minor).**
   - Input: press `c`, type `55,0` for "Hottest water", and press Enter. Likewise `2500.0` for a radiator's rated output, or `80,0` for the heat recovered.
   - Right answer: 55 is accepted. NOTES.md says "A number with more decimals than its field keeps is refused, unless they're zeros", and `20,00` is accepted for "Kept at".
   - What it did: the form stays open with "Hottest water, °C: enter a whole number from 0 to 100." Nothing is lost. See also question 3, since by that same rule a rating of `2.000` would be 2 W.

### For the owner to decide
These follow NOTES.md, but could mislead or hinder. Each starts from the example.
1. **Should a value that an upgrade left alone follow a later correction?** Today the answer can come out too low.
   - Try only an area of 3.5 m² for Front window, and then correct the window itself to U 5.2. The headline says 52 °C, where the smaller window with that glass needs 54 °C. The upgrade has become "U 5.2 → U 2.8, 5.2 → 3.5 m²". This is NOTES.md's second open question.
   - Ventilation does it too. Try only 80% recovered for Living room, and then correct its air changes to 1.5. The upgrade becomes "1.5/h → 0.6/h, 80% back".
2. **Should windows be able to trade space in a wall?** This is NOTES.md's first open question.
   - Add a window of 3 m² to Living room's Back wall, try 1 m² for it, and then try 6 m² for Garden doors. That's refused, though 7 m² fits in 8.3.
   - The order counts too. In that wall add A of 1 m² and B of 2 m² instead, and try B at 0.5, A at 1.7 and the doors at 5.3. A second upgrade of B, at U 1.2 and the same 0.5 m², is refused, and the message names the doors. Editing B's first upgrade to those values works, but the two can't be compared.
3. **Should a number that looks like Dutch thousands be refused?** A volume of `1.200` for Living room is taken as 1.2 m³ without a word, and the answer falls from 53 to 52 °C. Few rooms are that large, but most radiators' ratings are.

## 2027-01-08, at a165476

A second look, mostly at the screen. One cosmetic bug, and no wrong number, lost work or panic.

### What I tried
All of this was typed into the built program.
- 200 runs of up to 120 random steps from an empty house: adding, editing and deleting rooms and every kind of part, pointing a wall elsewhere from either side, the cold day, upgrades other than sizes, and undo. After each step, and after reopening, the headline and the page on the screen matched a separate model with losses in exact fractions.
- 700 runs of 300 random keys, forms and clicks, resizing down to a few cells meanwhile. A panic in the view doesn't end the program, so I looked for its message. There was none.
- At 80 × 24: long and wide names, a room named "outside", and scrolling through 29 upgrades.
- 41 odd ways to write an area or a U-value, pasting on a page and in a form, and 16 radiators that give exactly what their room loses.
- 30 hand-edited files, with other encodings, a repeated key, missing lines and extreme ids.
- 12 odd folder names and links, moving the folder while in use, a folder or a link in place of comparison-N.txt, a save that's cut short, four signals just after a change, and no terminal.

### Bugs
1. **Undoing a room's deletion turns the open page to an unrelated room (cosmetic).**
   - Input: in the example, delete Kitchen, open Study, and press `u`.
   - Right answer: the page stays on Study, or else shows Kitchen, since that's all that was undone.
   - What it did: the page became Bedroom's, with just "Undone." The house and its numbers are right, but the next `e` or `d` acts on Bedroom.

### For the owner to decide
Each starts from the example.
1. **Should the screen warn of a room that's kept colder than it would be with no heating?** Keep Hall at 5 °C, as a frost setting. The answer is "none", for Bathroom and Living room, because Hall is held at 5 °C while it gains 550 W. It would really settle at 12.8 °C, and 54 °C would do, as typing `unheated` shows. NOTES.md has this rule, but the only sign of it is Hall's negative loss.
2. **Should a file with a missing line be refused?** A missing room temperature is, but some other lines get a default without a word, and the answer can come out too low. Set the cold day to -15 °C and remove `"outside"` from house.json: it opens at -10 °C, with 53 °C in place of 55. Or remove Front wall's `"windows"`: it opens with 52 °C in place of 53. Similarly, if two upgrades of one part are ticked by hand, the first is silently unticked.
3. **Should a wall that's entered from both sides get a warning?** In Hall, add a wall to Living room of 11.2 m² at U 2.2, just like the one that's there. Both count, and the answer goes from 53 to 54 °C. The form's hint does say to enter it once, and two rooms may really share two walls.
