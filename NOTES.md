# Notes

## Rules that must always hold
1. The heat that one room loses through a shared wall is exactly what the other room gains.
2. A window is counted in place of its part of the wall, never on top of it, and a wall never has more window than wall, on any page or line of the comparison.
3. The recommended temperature keeps every heated room warm, my pump can make it, and no lower whole degree would do. I'm told "none" only if no degree that the pump can make would do.
4. The room that's named as the limit really is too cold when the water is a degree cooler, or at the pump's hottest if the answer is "none".
5. An unheated room's temperature is the one at which it gains as much as it loses, to within 0.001 °C.
6. Every room has a name, and no two have the same one, however the house came in.
7. Trying an upgrade never changes the house that I entered.
8. An upgrade that I make changes only the values that I changed in its form.
9. A window that I try gives the same numbers as if I had entered it in the house.
10. What I entered isn't lost: a file that can't be read, or that someone else has changed, is never written over, at quitting either.
11. If I changed something, then when the program ends my house is in house.json, or I'm told where it is.
12. Every file that the program has written still opens, with exactly the numbers and the saved comparison that it had then.
13. No value in my house is a guess at something missing from my file.

## Other rules
These are the ones that neither SPEC.md nor README.md gives.

### The answer
- The pump has a coolest setting as well as a hottest, 20 and 55 °C at first.
- A room is warm if its radiators give at least what it loses, with no safety margin. So a heated room that loses heat and has no radiator makes the answer "none". The screen names it, and says that it can be made unheated.
- The water cools by the same number of degrees in every radiator. One whose water would come back no warmer than the room gives nothing.
- All fresh air comes from outside, and none from other rooms.
- Of rooms that need the same degree, the one whose radiators now cover the least of its loss comes first. All the rooms that hold the temperature up are marked, but only one is named as next.
- If every room is unheated, no water temperature is shown as an answer, and a comparison has a dash for the water and for what holds it up.

### The screen and the comparison
- The pages show the house with its ticked upgrades, but `e` always edits the house as it stands.
- Only the rooms page warns that a room would be warmer with no heating, and it adds that the room can be made unheated. Of several, it names the one that gains most in whole watts, or the first among equals, and counts the others.
- When an unheated room's temperature is rounded to a tenth, halves round away from zero.
- If some rooms are unheated, the headline and a saved comparison say "every heated room", and only then does the comparison have the table UNHEATED ROOMS.
- The comparison lists a shared wall under the room that it was entered from. If several of a room's parts have the same name, it counts them down the room's page, as in "Window (2 of 3)".
- A column of numbers on the screen grows to fit its longest, and the names give way.
- Nothing larger than a house has to be quick. 100 rooms is plenty, though more aren't refused.

### Numbers and names
- A number with more decimals than its field keeps is refused, unless they're zeros. Only a product or a converted Rc is rounded. A point or a comma is never read as a thousands separator, so an area of 1.000 is 1 m².
- Two rooms' names are also the same if they differ only in how an accent was typed. Parts may share a name.
- A name in house.json is read as if it were pasted into its form. Spaces around it go and a line break becomes a space, though rare ones such as U+2028 are kept, and a name may have only invisible characters such as U+200B. That isn't a change, so the file keeps its spelling until something else is saved. If a room or a part then has no name, or two rooms have the same one, the file is refused with the id, or both ids.

### Upgrades
- A new or edited upgrade is ticked, and ticking one unticks any other for the same part. Ticked upgrades stack in the order that they were added.
- Typing the part's own value into an upgrade's form is the same as leaving it, and a form with only the part's own values is refused. Any other value stays as typed, even while the part has that value too.
- A tried size has to fit its wall by itself even if it isn't ticked. What's refused for lack of space changes nothing, and the message names the upgrade. That can be a form for an upgrade, a wall or a window, or ticking, unticking or deleting an upgrade, or a file.
- An upgrade changes a part that's there. To try an extra radiator, enter one of 0 W and upgrade that.

### Deleting and undoing
- Deleting a part deletes its upgrades.
- Deleting a heated room keeps the walls that it shared, which then face an unheated space at its old temperature. The walls of a room that's "?" with no upgrades go with it, even if a ticked upgrade had settled it.
- Undo goes back as far as the start of this run. It keeps the selected upgrade only while the upgrades page shows.

### Files
- A null in house.json counts as a missing entry, except for an unheated room's temperature. An upgrade's "change" or a wall's "beyond" that has lost its only entry is named itself. Messages count upgrades from 1.
- A saved comparison never replaces an earlier one.
- If a save fails, the screen says so and it's tried again. Two copies of this program take turns at saving.
- The check at quitting runs after `q`, Ctrl-C, SIGTERM, SIGINT, SIGHUP or SIGQUIT, and a change counts for it even if it was undone before it could be saved.
- If house.json then opens as the same house and upgrades, whatever its spacing, nothing is written. Other spacing only counts as someone else's change when there's something new to save.
- The house also goes into unsaved-N.json if house.json can't be read or saved, and failing that it's printed. A message says which, and the exit code is 1, except that a run that a signal stopped still ends by that signal.
