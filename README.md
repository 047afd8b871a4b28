# Room by Room Heat Sheet

Finds the lowest water temperature at which a heat pump keeps every room of your house warm, and names the room that holds it up. Enter your rooms, walls, windows and radiators, try better glass or a larger radiator to see which room is the limit next, and save a comparison of the upgrades.

    53 °C water keeps every room warm. Held up by Living room.
    Next is Bathroom, at 52 °C.
    ──────────────────────────────────────────────────────────────────────────────
    Room               Kept at    Loses  At 53 °C    Spare   Needs
    ▶ Living room        20 °C   2219 W    2265 W     46 W   53 °C ■■■■■■■■■■■■■■
      Kitchen            20 °C    770 W     948 W    178 W   49 °C ■■■■■■■■■■■■··
      Hall               15 °C    153 W     449 W    296 W   34 °C ■■■■■■········

## Running it

    stet build
    tmp/main my-house

It wants a terminal of 80 columns. The house is saved as you go, in my-house/house.json, and the program can't touch anything outside that folder.

For a tour, press `x` to load an example row house, and Enter to open its living room. Press ↓ for the front window, then `t`, `1.2` and Enter to try HR++ glass: the answer drops to 52 °C, and the bathroom becomes the limit. Press `v` to compare the upgrades, and `s` to save that as my-house/comparison-1.txt. [test/comparison.txt](test/comparison.txt) is a sample.

| Where | Keys |
|-|-|
| Every page | ↑ ↓ select, `e` edit, `d` delete, `u` undo, `c` the cold day and the pump, `v` upgrades or rooms, `q` quit |
| The rooms | `a` add a room, Enter open it |
| One room | `w` add a wall, floor or roof, `g` add a window or door to the selected wall, `r` add a radiator, `t` try an upgrade of what's selected, ← → other rooms, Esc back |
| The upgrades | Space tick or untick, `s` save the comparison, Esc back |
| A form | Type to replace a value, ↑ ↓ or Tab other fields, ← → choose what's beyond a wall, Enter accept, Esc cancel |

Numbers may have a decimal comma. An area or a volume can be typed as `5,4 x 2,6`, and a U-value as `Rc 3,5`. Enter a wall between two rooms from either side, and it appears in both.

## How it calculates

- A wall, floor, roof or window loses its area × its U-value × the temperature difference. A wall's area is what's left after its windows.
- Ventilation loses 0.34 W for each m³ an hour and each degree above the outside air, less what's recovered.
- A radiator gives its 75/65/20 rating × (ΔT / 49.83)ⁿ, where ΔT is the logarithmic mean of how far its water is above the room.

That's a steady state. It leaves out sun, people, thermal bridges, warming up after a night, and whether the pump has enough kilowatts, so check the whole house's loss against its data sheet.

## What's proved

These hold for every house, whenever the calculation returns an answer:

- What one room loses through a shared wall is exactly what the other gains, and the rooms' losses add up to exactly what leaves the house.
- Each window takes the place of its own area of wall, and no wall has more window than wall.
- The recommended temperature is in the pump's range, and at it every room's radiators cover its loss. No lower whole degree in that range would do, and the answer is "none" only if none of them would.
- The rooms that are found to hold it up are exactly those that fall short one degree lower, or at the pump's hottest if the answer is "none". There are none only if the pump's coolest water is enough.
- Adding, ticking or removing an upgrade in a plan leaves its house as it was, and two upgrades of one part are never ticked together.

The proofs take the radiator curve and the ventilation formula as they are. Those are only tested, against values that were worked out separately and a plain model of the whole calculation. Also only tested are the Needs column, the order of the limiting rooms and which is next, applying and comparing upgrades, the forms, the screen, and saving, which is tried with a failing disk and with two copies running. Numbers' ranges, and the soundness of a file that's opened, are checked as they come in.

## The code

| In src/ | What it has |
|-|-|
| units, house, parts | What a house is, and the rules that it keeps |
| loss, output, sheet | Heat loss, radiator output, and the search for the answer |
| plan, comparison | Upgrades |
| numbers, form, editing, app | What's typed, and what it does |
| view, \*_page, form_dialog, widgets, words | The screen and its keys |
| saved, report, storage, main | The files, and starting and stopping |
| example | The example row house |
