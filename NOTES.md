# Notes

## Open questions
- **Should a room that overheats count as warming its neighbors more?** Every room is taken to be at exactly the temperature that was asked for. A room that gains more than it loses would really end up warmer, and help the others a little. Ignoring that errs towards warmer water.
- **Does a room with no radiator have to be satisfied too?** It does here, since the spec says "every room". If it loses more than it gains, the answer is "none", and that room is named. A hall that may be cold can be given a lower temperature, or be entered as an unheated space beyond its neighbors' walls.

## Rules that must always hold
1. The heat that one room loses through a shared wall is exactly what the other room gains.
2. A window is counted in place of its part of the wall, never on top of it, and a wall never has more window than wall.
3. The recommended temperature keeps every room warm, my pump can make it, and no lower whole degree would do. I'm told "none" only if no degree that the pump can make would do.
4. The room that's named as the limit really is too cold when the water is a degree cooler, or at the pump's hottest if the answer is "none".
5. Trying an upgrade never changes the house that I entered.
6. What I entered isn't lost: a file that can't be read, or that someone else has changed, is never written over.
