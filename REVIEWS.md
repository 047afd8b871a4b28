# Reviews

## 2027-01-08, at 65426de

One small bug. I found no wrong number, lost work or crash.

### What I tried
All of this was typed into the built program.
- 400 runs of 60 random steps in walls crowded with windows: trying sizes, editing, ticking, deleting and undoing, with shared walls and unheated rooms. Every saved house, and every upgrade's line in the comparison after reopening, matched a separate model with losses in exact fractions.
- 400 runs of 600 random keys, pastes and clicks, in terminals from 30 to 200 columns wide and 7 to 50 lines tall. Each ended normally, and its file opened again.
- A window that exactly fills its wall, one 0.01 m² larger, correcting a window under its upgrade, and a long name with control characters.
- Files that are cut short, empty, doubled, misspelled, linked or replaced while in use, or that have a size that doesn't fit. Two copies at once, and closing the terminal just after a change.
- 100 rooms, up to 99 of them unheated, with the largest and smallest walls. Starting, changing and saving took under 1 s with 100 upgrades, and 9 s with 1,000.

### Bugs
1. **A whole number with zeros after the comma is refused (minor).**
   - Input: press `c`, type `55,0` for "Hottest water", and press Enter. Likewise `2500.0` for a radiator's rated output, or `80,0` for the heat recovered.
   - Right answer: 55 is accepted. NOTES.md says "A number with more decimals than its field keeps is refused, unless they're zeros", and `20,00` is accepted for "Kept at".
   - What it did: the form stays open with "Hottest water, °C: enter a whole number from 0 to 100." Nothing is lost. See also question 3, since by that same rule a rating of `2.000` would be 2 W.

### For the owner to decide
These follow NOTES.md, but could mislead or hinder. Each starts from the example.
1. **Should a value that an upgrade left alone follow a later correction?** Today the answer can come out too low.
   - Try only an area of 3.5 m² for Front window, and then correct the window itself to U 5.2. The headline says 52 °C, where the smaller window with that glass needs 54 °C. The upgrade has become "U 5.2 → U 2.8, 5.2 → 3.5 m²". This is NOTES.md's second open question.
   - Ventilation does it too. Try only 80% recovered for Living room, and then correct its air changes to 1.5. The upgrade becomes "1.5/h → 0.6/h, 80% back".
2. **Should windows be able to trade space in a wall?** This is NOTES.md's first open question.
   - Add a window of 3 m² to Living room's Back wall, try 1 m² for it, and then try 6 m² for Garden doors. That's refused, though 7 m² fits in 8.3.
   - The order counts too. In that wall add A of 1 m² and B of 2 m² instead, and try B at 0.5, A at 1.7 and the doors at 5.3. A second upgrade of B, at U 1.2 and the same 0.5 m², is refused, and the message names the doors. Editing B's first upgrade to those values works, but the two can't be compared.
3. **Should a number that looks like Dutch thousands be refused?** A volume of `1.200` for Living room is taken as 1.2 m³ without a word, and the answer falls from 53 to 52 °C. Few rooms are that large, but most radiators' ratings are.
