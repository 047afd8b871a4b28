# Room by Room Heat Sheet

This is a terminal program for a homeowner who wants her heat pump to run on cooler water. It finds the lowest water temperature that keeps every heated room warm on a cold day, and names the room that holds it up. You enter your rooms, walls, windows and radiators. Then you can try better glass, a window of another size or a larger radiator, see which room is the limit next, and save a comparison of the upgrades.

## A first run

Build the program, and start it in a terminal of 80 columns. Its argument is a folder for your house, which it makes if it needs to.

    stet build
    tmp/main my-house

Press `x` to load an example row house. The screen then shows this:

    53 °C water keeps every room warm. Held up by Living room.
    Next is Bathroom, at 52 °C.
    ──────────────────────────────────────────────────────────────────────────────
      Room             Kept at    Loses  At 53 °C    Spare   Needs
    ▶ Living room        20 °C   2219 W    2265 W     46 W   53 °C ■■■■■■■■■■■■■■
      Kitchen            20 °C    770 W     948 W    178 W   49 °C ■■■■■■■■■■■■··
      Hall               15 °C    153 W     449 W    296 W   34 °C ■■■■■■········
      Bedroom            18 °C    873 W     973 W    100 W   51 °C ■■■■■■■■■■■■■·
      Study              20 °C    679 W    1001 W    322 W   46 °C ■■■■■■■■■■■···
      Bathroom           22 °C    556 W     603 W     47 W   52 °C ■■■■■■■■■■■■■·

Press Enter to open the living room, and ↓ to select its front window. To try HR++ glass, press `t`, type `1.2` and press Enter. The answer drops by a degree, and another room becomes the limit:

    52 °C water keeps every room warm. Held up by Bathroom.
    Next is Bedroom, at 51 °C.
    * With 1 upgrade ticked. As the house stands: 53 °C.

Press `v` to compare the upgrades, `s` to save the comparison as my-house/comparison-1.txt, and `q` to quit. [test/comparison.txt](test/comparison.txt) is a sample with three upgrades.

## Entering your own house

Start with a new folder, and press `a` to add your first room.

| Where | Keys |
|-|-|
| Every page | ↑ ↓ select, `e` edit, `d` delete, `u` undo, `c` the cold day and the pump, `v` upgrades or rooms, `q` quit |
| The rooms | `a` add a room, Enter open it |
| One room | `w` add a wall, floor or roof, `g` add a window or door to the selected wall, `r` add a radiator, `t` try an upgrade of what's selected, ← → other rooms, Esc back |
| The upgrades | Space tick or untick, `s` save the comparison, Esc back |
| A form | Type to replace a value, ↑ ↓ or Tab other fields, ← → choose what's beyond a wall, Enter accept, Esc cancel |

Enter a wall between two rooms just once, from either side, and it appears in both. A wall that's entered from both sides counts twice, with no warning, since two rooms may really share two walls.

You can type an area or a volume as `5,4 x 2,6`, and a U-value as `Rc 3,5`. Any number may have a decimal comma, and extra zeros after it, as in `55,0`. Leave out thousands separators. A rated output or a volume with exactly three digits after its point or comma, such as `2.000` or `1,200`, is refused, though the lengths in a product may have three.

For a room with no heating, such as a landing or an attic, type `unheated` in "Kept at". Its radiators are then off, and its temperature is worked out, again for each set of upgrades. It shows "?" if no heat can get in or out to settle it.

A heated room is held at exactly its temperature, so a frost setting such as 5 °C can chill the rooms around it and make the answer too high. If a heated room's loss shows as negative, the rooms page warns that it would be warmer with no heating.

## Trying upgrades

An upgrade changes only the values that you change in its form. A value that you leave at the part's own follows the part when you correct it later. An upgrade that an older version saved keeps all of its values, until you accept its form again.

An upgrade of a window or a door can change its U-value, its area or both, and the wall's whole size stays. A size has to fit its wall on every line of the comparison, so both by itself and with the upgrades that are ticked before it. Whatever would break that is refused, such as making the wall too small for it.

## Your files

The house is saved as you go, in my-house/house.json, and the program can't touch anything outside that folder.

If you edit house.json by hand, leave every entry in, and write `null` for an unheated room's temperature. A file that lacks an entry, or has two ticked upgrades of the same part, is refused and left untouched, and the message says which.

If you've changed something, quitting checks that house.json still has it. A file that's gone is written again. A file that has something else is left alone, and you're told that your version is in my-house/unsaved-1.json, or the next free number. To go on with that version, rename it to house.json. Closing the terminal can leave such a file too, with no message, and the next run doesn't mention it. An edit that another program makes in the very instant of a save can still be lost.

## How it calculates

- A wall, floor, roof or window loses its area × its U-value × the temperature difference. A wall's area is what's left after its windows.
- Ventilation loses 0.34 W for each m³ an hour and each degree above the outside air, less what's recovered.
- A radiator gives its 75/65/20 rating × (ΔT / 49.83)ⁿ, where ΔT is the logarithmic mean of how far its water is above the room.
- An unheated room settles where it gains as much as it loses, through its surfaces and its ventilation. That's shown to the nearest tenth, but losses use it to a billionth of a degree.

An Rc value becomes U = 1 / (Rc + 0.17). That 0.17 is a wall's, and is used for every surface, so a bare roof's loss comes out about 8% low. Typing its U-value avoids this.

The calculation is for a steady state. It leaves out sun, people, thermal bridges, warming up after a night, and whether the pump has enough kilowatts, so check the whole house's loss against its data sheet.

## What's proved

These hold for every house, whenever the code returns. The two sections after this one say where the proofs stop.

**Heat**
- What one room loses through a shared wall is exactly what the other gains, and the rooms' losses add up to exactly what leaves the house.
- Each window takes the place of its own area of wall, and no wall has more window than wall.
- Ventilation and radiators follow the formulas above, whatever a logarithm or a power comes to. Each of a heated room's radiators counts once, and colder air never warms a room.
- Between temperatures that you entered, a wall's loss isn't rounded at all.
- Deleting a heated room changes no other room's loss or temperature in the house that you entered.

**Unheated rooms**
- The check on their temperatures lets none through that's more than a billionth of a degree from where the rooms all balance exactly.
- A room's temperature is "?" exactly if it's one of a group of unheated rooms that have no ventilation loss, and walls only to each other. No heat crosses those walls.
- An unheated room's radiators give nothing, and it never holds the temperature up or is next.
- Deleting one leaves its shared walls facing the temperature that it had with no upgrades, to the nearest tenth, or removes them if that was "?". With upgrades ticked, this can change the other rooms' losses and the answer.

**The answer**
- The recommended temperature is in the pump's range, and at it every heated room's radiators cover its loss. No lower whole degree in that range would do, and the answer is "none" only if none of them would.
- The answer is that no room is heated exactly if that's so.
- The rooms that are found to hold the temperature up are exactly those that fall short one degree lower, or at the pump's hottest if the answer is "none". There are none only if the pump's coolest water is enough. They're in order of the water that they need, warmest first.
- What a heated room needs is the lowest whole degree, from the pump's coolest to 100, that keeps it warm. No room needs more than the recommended temperature.
- Unless the pump's coolest water is enough, the rooms that hold the temperature up are exactly those that need all of it, or more than the pump can make if the answer is "none". This supposes that warmer water never gives less heat.
- The room that's found to be next needs less than the recommended temperature and more than the pump's coolest. Only the rooms that hold it up now need more.

**Upgrades**
- No two rooms, walls, windows or radiators have the same id. Each upgrade is for a part that's there and of the right kind, and two upgrades of one part are never ticked together.
- An upgrade gives its own part the values that it holds, and changes nothing else. So any value that it doesn't hold is the one in your house, and a wall's whole size stays.
- When you accept an upgrade's form, the upgrade holds no value that's the part's own.
- Every wall has space for its windows on every line of the comparison. A change is refused for lack of space only if some line would have more window than wall.
- Adding, editing, ticking or deleting an upgrade leaves the house that you entered as it was. If it's refused, your upgrades stay as they were too.
- The results behind the pages are always those of your house with its ticked upgrades. The comparison always has the results for each upgrade alone, and for each ticked one on top of the ticked ones before it.

**Editing**
- Every room has a name that isn't just spaces, and no two have the same one, even with different capitals.
- A form that's refused changes nothing.
- No form changes the cold day or the pump, except the one for them. Nor does deleting a room or a part, or loading the example.
- After an undo, the same room stays open or selected, and if it's gone, the rooms page shows.

**Files**
- Once a file's upgrades have been read, none is altered, unticked or dropped on the way into your plan.
- Only saving the house can replace a file, and it only writes over contents that this run remembers reading or writing.
- After a change, the check at quitting only passes once it has read back your house and upgrades, or has saved them. Without a change, it saves nothing.

## What's checked as it runs

- The temperatures of unheated rooms are estimated, and then checked on every call.
- A number's range is checked as it comes in.
- A room or a wall is checked each time that it's entered or read from a file, and is refused if it would break a rule about ids, names, rooms or windows. So is an upgrade that's read from a file, or a second ticked one of its part.
- Tried sizes are checked against their walls at every change.

## What's only tested

Tests check each of the following, but nothing proves it.

**The calculation**
- A radiator's output has the right size. It's compared with values that were worked out separately, and with bounds that need no logarithm.
- Warmer water never gives less heat. That's tried at every exponent, drop and temperature difference.
- The whole calculation, in the units above, agrees with a plain model on drawn houses with every kind of part, cold day, pump and upgrade. The model solves for unheated rooms in exact fractions.
- The program always finds temperatures for unheated rooms that pass their check.
- Deleting a heated room changes nothing in the others with upgrades ticked either. Deleting an unheated one changes their losses just by the rounding of its temperature, in the house that you entered.
- Rooms that need the same degree come in the right order.

**The screen and the keys**
- The program doesn't crash.
- The keys do what they should, including deleting parts, and what's typed is read correctly.
- The screen and the saved comparison show the results, including the "after" columns and the warning that a room would be warmer with no heating. They show no water when no room is heated.
- An upgrade holds its new values as you typed them, and its form gives a part the same values as the part's own form would.
- Deleting a room or a part never leaves an upgrade too little space.
- Undo takes back each change in turn, and the same part or upgrade stays selected.

**Files**
- A saved file has all of your house and upgrades, and they're read back. An older file gives the same comparison, and its upgrades keep their values.
- A file with a missing entry is refused. A name in the file is treated as its form would treat it, every part has a name, and a refusal gives the right ids.
- A run remembers the right contents as its own.
- Every way of quitting runs the check on house.json. That check notices a change and reads the right file, and your version goes into unsaved-N.json if it fails.
- Saving and opening cope with a failing disk, a power cut, other programs' edits and two copies running.

## The code

`stet test` runs the tests, and `stet prove` proves the claims. [NOTES.md](NOTES.md) has the rules that must always hold, and the smaller ones that this page leaves out.

| In src/ | What it has |
|-|-|
| units, house, parts | What a house is, and the rules that it keeps |
| loss, output, sheet | Heat loss, radiator output, and the search for the answer |
| settling, balance, elimination | Unheated rooms: their links to what's around them, the exact check, and the estimate |
| upgrading, fitting | What one upgrade does, and the check that tried windows fit their walls |
| plan, comparison | A house with its list of upgrades, and the results for each |
| numbers, form, editing, app, selection | What's typed, what it does, and what's selected |
| view, \*_page, form_dialog, widgets, words | The screen and its keys |
| saved, report, storage, main | The files, and starting and stopping |
| example | The example row house |
| proofs/ | Lemmas for the claims |
| ui_tests/ | The tests that press keys and read the screen, in a file for each subject |
| sketches.tests, model.tests | Drawn houses, and the plain model |
| fixtures.tests, keys.tests, example.tests | Small houses, keys, and names for the example's parts, which the tests share |
