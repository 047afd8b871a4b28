# Room by Room Heat Sheet

Finds the lowest water temperature at which a heat pump keeps every heated room of your house warm, and names the room that holds it up. Enter your rooms, walls, windows and radiators, try better glass, a window of another size or a larger radiator to see which room is the limit next, and save a comparison of the upgrades.

    53 °C water keeps every room warm. Held up by Living room.
    Next is Bathroom, at 52 °C.
    ──────────────────────────────────────────────────────────────────────────────
      Room             Kept at    Loses  At 53 °C    Spare   Needs
    ▶ Living room        20 °C   2219 W    2265 W     46 W   53 °C ■■■■■■■■■■■■■■
      Kitchen            20 °C    770 W     948 W    178 W   49 °C ■■■■■■■■■■■■··
      Hall               15 °C    153 W     449 W    296 W   34 °C ■■■■■■········

## Running it

    stet build
    tmp/main my-house

It wants a terminal of 80 columns. The house is saved as you go, in my-house/house.json, and the program can't touch anything outside that folder.

If you've changed something, quitting checks that house.json still has it. A file that's gone is written again. One that has something else is left alone, and you're told that your version is in my-house/unsaved-1.json, or the next free number. To go on with that version, rename it to house.json. Closing the terminal can leave such a file too, with no message, and the next run doesn't mention it.

If you edit house.json by hand, leave every entry in. A file that lacks one, or has two ticked upgrades of the same part, is refused and left untouched, and the message says which.

For a tour, press `x` to load an example row house, and Enter to open its living room. Press ↓ for the front window, then `t`, `1.2` and Enter to try HR++ glass: the answer drops to 52 °C, and the bathroom becomes the limit. Press `v` to compare the upgrades, and `s` to save that as my-house/comparison-1.txt. [test/comparison.txt](test/comparison.txt) is a sample.

| Where | Keys |
|-|-|
| Every page | ↑ ↓ select, `e` edit, `d` delete, `u` undo, `c` the cold day and the pump, `v` upgrades or rooms, `q` quit |
| The rooms | `a` add a room, Enter open it |
| One room | `w` add a wall, floor or roof, `g` add a window or door to the selected wall, `r` add a radiator, `t` try an upgrade of what's selected, ← → other rooms, Esc back |
| The upgrades | Space tick or untick, `s` save the comparison, Esc back |
| A form | Type to replace a value, ↑ ↓ or Tab other fields, ← → choose what's beyond a wall, Enter accept, Esc cancel |

Numbers may have a decimal comma, and extra zeros after it, as in `55,0`. Leave out thousands separators: a rated output or a volume with exactly three digits after its point or comma, such as `2.000` or `1,200`, is refused. The lengths in a product may have three. An area or a volume can be typed as `5,4 x 2,6`, and a U-value as `Rc 3,5`. Enter a wall between two rooms from either side, and it appears in both.

An upgrade changes only the values that you change in its form. One that you leave at the part's own follows the part when you correct it later. An upgrade that an older version saved keeps all of its values, until you accept its form again.

An upgrade of a window or a door can change its U-value, its area or both. The wall's whole size stays. A size has to fit its wall on every line of the comparison, so both by itself and with the upgrades that are ticked before it. Whatever would break that is refused, such as making the wall too small for it.

For a room with no heating, such as a landing or an attic, type `unheated` in "Kept at". Its temperature is then worked out, again for each set of upgrades, and its radiators are off. It shows "?" if no heat can get in or out to settle it. In house.json, its temperature is `null`.

A heated room is held at exactly its temperature, so a frost setting such as 5 °C can chill the rooms around it and make the answer too high. If a heated room's loss shows as negative, the rooms page warns that it would be warmer with no heating.

## How it calculates

- A wall, floor, roof or window loses its area × its U-value × the temperature difference. A wall's area is what's left after its windows.
- Ventilation loses 0.34 W for each m³ an hour and each degree above the outside air, less what's recovered.
- A radiator gives its 75/65/20 rating × (ΔT / 49.83)ⁿ, where ΔT is the logarithmic mean of how far its water is above the room.
- An unheated room settles where it gains as much as it loses, through its surfaces and its ventilation. That's shown to the nearest tenth, but losses use it to a billionth of a degree.

An Rc value becomes U = 1 / (Rc + 0.17). That 0.17 is a wall's, and is used for every surface, so a bare roof's loss comes out about 8% low. Typing its U-value avoids this.

The calculation is for a steady state. It leaves out sun, people, thermal bridges, warming up after a night, and whether the pump has enough kilowatts, so check the whole house's loss against its data sheet.

## What's proved

These hold for every house, whenever the code returns. That it never crashes is only tested.

**Heat**
- What one room loses through a shared wall is exactly what the other gains, and the rooms' losses add up to exactly what leaves the house.
- Each window takes the place of its own area of wall, and no wall has more window than wall.
- Ventilation and radiators follow the formulas above, and each of a heated room's radiators counts once. Colder air never warms a room. The proof says nothing of what a logarithm or a power comes to, so the size of a radiator's output is only tested.
- Between temperatures that you entered, a wall's loss isn't rounded at all.
- Deleting a heated room changes no other room's loss or temperature in the house that you entered. With upgrades ticked, that's only tested.

**Unheated rooms**
- Their temperatures are within a billionth of a degree of those at which they all balance exactly. This is checked on every call, and it's proved that the check lets no wrong temperature through. That the program always finds temperatures that pass is only tested.
- A room's temperature is "?" exactly if it's one of a group of unheated rooms that have no ventilation loss, and walls only to each other. No heat crosses those walls.
- An unheated room's radiators give nothing, and it never holds the temperature up or is next.
- Deleting one leaves its shared walls facing the temperature that it had with no upgrades, to the nearest tenth, or removes them if that was "?". In the house that you entered, other rooms' losses change just by that rounding, which is only tested. With upgrades ticked they can change by more, and so can the answer.

**The answer**
- The recommended temperature is in the pump's range, and at it every heated room's radiators cover its loss. No lower whole degree in that range would do, and the answer is "none" only if none of them would.
- The rooms that are found to hold it up are exactly those that fall short one degree lower, or at the pump's hottest if the answer is "none". There are none only if the pump's coolest water is enough. They're in order of the water that they need, warmest first.
- What a heated room needs is the lowest whole degree, from the pump's coolest to 100, that keeps it warm. No room needs more than the recommended temperature.
- Unless the pump's coolest water is enough, the rooms that hold the temperature up are exactly those that need all of it, or more than the pump can make if the answer is "none". This supposes that warmer water never gives less heat, which is tested at every exponent, drop and temperature difference.
- The room that's found to be next needs less than the recommended temperature and more than the pump's coolest. Only the rooms that hold it up now need more.

**Upgrades**
- No two rooms, walls, windows or radiators have the same id. Each upgrade is for a part that's there and of the right kind, and two upgrades of one part are never ticked together.
- An upgrade gives its own part the values that it holds, and changes nothing else. So any value that it doesn't hold is the one in your house, and a wall's whole size stays.
- When you accept an upgrade's form, the upgrade holds no value that's the part's own. That it holds the others as you typed them is only tested.
- Every wall has space for its windows on every line of the comparison.
- A change is refused for lack of space only if some line would have more window than wall. That deleting a room or a part never leads to that is only tested.
- Adding, editing, ticking or deleting an upgrade leaves the house that you entered as it was. If it's refused, your upgrades stay as they were too.
- The results behind the pages are always those of your house with its ticked upgrades. The comparison always has the results for each upgrade alone, and for each ticked one on top of the ticked ones before it.

**Names**
- Every room has a name that isn't just spaces, and no two have the same one, even with different capitals.

**Forms**
- A form that's refused changes nothing.
- No form changes the cold day or the pump, except the one for them. Nor does deleting a room or a part, or loading the example.

**Undo**
- The same room stays open or selected, and if it's gone, the rooms page shows. That the same part or upgrade stays selected is only tested.

**Files**
- Once a file's upgrades have been read, none is altered, unticked or dropped on the way into your plan. Reading them is only tested.
- Only saving the house can replace a file, and it only writes over contents that this run remembers reading or writing. That it remembers the right ones is only tested, and an edit that another program makes in the very instant of a save can still be lost.
- After a change, the check at quitting only passes once it has read back your house and upgrades, or has saved them. Without a change, it saves nothing.
- The rest is only tested: that a file with a missing entry is refused, that a saved file has all of your house and upgrades, that every way of quitting runs that check, that it notices a change and reads the right file, and that your version goes into unsaved-N.json if it fails.

## What's only tested

- The radiator curve, against values that were worked out separately and bounds that need no logarithm.
- The whole calculation in the units above, against a plain model, on drawn houses with every kind of part, cold day, pump and upgrade. The model solves for unheated rooms in exact fractions.
- The warning that a room would be warmer with no heating.
- The order of rooms that need the same degree, and the "after" columns of a saved comparison.
- Reading what's typed, the keys, what undo takes back, deleting parts, and putting the results on the screen and in the saved comparison, which includes showing no water when no room is heated.
- That an upgrade's form gives a part the same values as its own form would.
- That an older file gives the same comparison, and its upgrades keep their values.
- That a name in the file is treated as its form would treat it, that parts have names, and that a refusal gives the right ids.
- Saving and opening, which are tried with a failing disk, a power cut, other programs' edits, two copies running and each way of quitting.

Numbers' ranges are checked as they come in. A room or a wall is checked each time that it's entered or read from a file, and refused if it would break a rule about ids, names, rooms or windows. So is an upgrade that's read from a file, or a second ticked one of its part, and tried sizes are checked against their walls at every change.

## The code

| In src/ | What it has |
|-|-|
| units, house, parts | What a house is, and the rules that it keeps |
| loss, output, sheet | Heat loss, radiator output, and the search for the answer |
| settling, balance, elimination | Unheated rooms: their links to what's around them, the exact check, and the estimate |
| plan, comparison | Upgrades |
| numbers, form, editing, app | What's typed, and what it does |
| view, \*_page, form_dialog, widgets, words | The screen and its keys |
| saved, report, storage, main | The files, and starting and stopping |
| example | The example row house |
| proofs/ | Lemmas for the claims |
| sketches.tests, model.tests | Drawn houses, and the plain model |
