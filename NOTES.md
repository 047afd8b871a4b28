# Notes

## Open questions
- Should a larger window be allowed if it only fits once another in its wall is made smaller? It's refused for now, since the comparison also shows each upgrade alone, and that line would break rule 2.

## Rules that must always hold
1. The heat that one room loses through a shared wall is exactly what the other room gains.
2. A window is counted in place of its part of the wall, never on top of it, and a wall never has more window than wall, on any page or line of the comparison.
3. The recommended temperature keeps every heated room warm, my pump can make it, and no lower whole degree would do. I'm told "none" only if no degree that the pump can make would do.
4. The room that's named as the limit really is too cold when the water is a degree cooler, or at the pump's hottest if the answer is "none".
5. Trying an upgrade never changes the house that I entered.
6. What I entered isn't lost: a file that can't be read, or that someone else has changed, is never written over, at quitting either.
7. If I changed something, then when the program ends my house is in house.json, or I'm told where it is.
8. Every room has a name, and no two have the same one, however the house came in.
9. An unheated room's temperature is the one at which it gains as much as it loses, to within 0.001 °C.
10. A house with no unheated room gets exactly the numbers and the saved comparison that it got before rooms could be unheated.
11. A window that I try gives the same numbers as if I had entered it in the house.
12. Every file that the program has written still opens, with exactly the numbers and the saved comparison that it had then.
13. An upgrade that I make changes only the values that I changed in its form.
14. No value in my house is a guess at something missing from my file.

## Other rules
- The pump has a coolest setting as well as a hottest, 20 and 55 °C at first. If the coolest is enough, that's the answer, and no room is the limit.
- Loading the example keeps the cold day and the pump that were entered.
- Every heated room is at exactly the temperature that was entered, even one that gains more than it loses, and has to be satisfied. So if a room with no radiator loses more than it gains, the answer is "none", and that room is named. The screen then says that it can be made unheated.
- If a heated room's loss shows as negative, with the ticked upgrades, the rooms page says that it would be warmer with no heating, and that it can be made unheated. Of several, it names the one that gains most in whole watts, or the first among equals, and counts the others. No other page has this warning, nor does the saved comparison.
- An unheated room's radiators are kept, but give nothing. It never holds the temperature up, and is never next.
- An unheated room's temperature is worked out for each set of upgrades, and never saved. Losses use it to a billionth of a degree. It's shown to the nearest tenth, and halves round away from zero.
- Nothing settles an unheated room that has no ventilation loss (no air changes, or 100% recovered) and whose walls lead only to other such rooms. It's shown as "?", and no heat crosses its walls.
- If every room is unheated, no water temperature is shown as an answer, and a comparison has a dash for the water and for what holds it up.
- A saved comparison has the table UNHEATED ROOMS only if there are some, and then says "every heated room", as the headline does.
- A room is warm if its radiators give at least what it loses. There's no safety margin.
- The water cools by the same number of degrees in every radiator. One whose water would come back no warmer than the room gives nothing.
- If several rooms hold the temperature up, all are marked. The one that needs the warmest water is named first, and among equals the one whose radiators cover the least of its loss.
- The room that's said to be next is the one that would be the limit once the present ones were dealt with. None is if the pump's coolest water would then be enough. If several need the same degree, only the one whose radiators now cover the least of its loss is named.
- All fresh air comes from outside, and none from other rooms.
- An Rc value becomes U = 1 / (Rc + 0.17), as for a wall, whatever the surface is.
- A number with more decimals than its field keeps is refused, unless they're zeros. That goes for whole numbers too. Only a product or a converted Rc is rounded.
- A point or a comma is never read as a thousands separator. Only a rated output or a volume is refused for seeming to have one, so an area of 1.000 is 1 m².
- Two rooms' names are the same if they differ only in case, or in how an accent was typed. Parts may share a name.
- Each name in house.json is read as if it were pasted into its form: spaces around it go, and a line break becomes a space. That isn't a change, so the file keeps its spelling until something else is saved.
- Names are lenient, in the forms and the file alike. Rare line breaks such as U+2028 are kept, and a name may have only invisible characters such as U+200B.
- A file is refused if it lacks any entry that the program always writes, and the message names the entry. A null counts as missing, except for an unheated room's temperature. An upgrade's "change" or a wall's "beyond" that has lost its only entry is named itself.
- A file is refused if two upgrades of one part are ticked. The message gives both their numbers, counting from 1.
- A file is refused if a room or a part has no name, or two rooms have the same one. The message gives the id, or both ids.
- Deleting a heated room keeps the walls that it shared. They then face an unheated space at its old temperature, so no other room's loss changes.
- Deleting an unheated room does the same, with the temperature that it had with no upgrades, to the nearest tenth. If that was "?", its walls go with it, even if a ticked upgrade had settled it.
- The pages show the house with its ticked upgrades, but `e` always edits the house as it stands.
- A value that's the part's own when an upgrade's form is accepted, typed or not, follows the part from then on. Any other value stays as typed, even while the part has that value too. A form with only the part's own values is refused.
- An upgrade from an older file keeps all the values that it holds, until its form is accepted again.
- Deleting a part deletes its upgrades.
- A window's tried size has to fit its wall by itself, ticked or not, and if it's ticked, with the ticked upgrades before it. Whatever would break that is refused, names the upgrade and changes nothing: a form for an upgrade, a wall or a window, or ticking, unticking or deleting an upgrade. So is a file that breaks it.
- A new or edited upgrade is ticked, and ticking one unticks any other for the same part. Ticked upgrades stack in the order that they were added.
- The comparison lists a shared wall under the room that it was entered from. If several of a room's parts have the same name, it counts them down the room's page, as in "Window (2 of 3)".
- An upgrade changes a part that's there. To try an extra radiator, enter one of 0 W and upgrade that.
- A column of numbers on the screen grows to fit its longest, and the names give way.
- Undo goes back as far as the start of this run.
- After an undo, the open or selected room, the selected part and, on its page, the selected upgrade are the same ones, if they're still there. If the room is gone, the rooms page shows.
- A saved comparison never replaces an earlier one.
- If a save fails, the screen says so and it's tried again.
- A run that changed something looks at house.json as it ends, by `q`, Ctrl-C, SIGTERM, SIGINT, SIGHUP or SIGQUIT. If that opens as the same house and upgrades, whatever its spacing, nothing is written. If it's gone, it's written again.
- If house.json then has someone else's version, or can't be read or saved, the house goes into unsaved-N.json, or failing that is printed. A message says which, and the exit code is 1, except that a run that a signal stopped still ends by that signal.
- A run doesn't mention an unsaved-N.json that an earlier one left.
- A change counts even if it was undone before it could be saved. A run that changed nothing writes nothing, whatever happened to the file.
- Other spacing counts as someone else's change when there's something new to save, so that goes into unsaved-N.json.
- Rule 6 is checked just before each save. Two copies of this program take turns, but an edit that another program makes in the very instant of a save may be lost.
- Nothing larger than a house has to be quick. 100 rooms is plenty, though more aren't refused.
