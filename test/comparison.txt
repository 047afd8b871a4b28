Room by Room Heat Sheet: a comparison of upgrades

The cold day: -10 °C outside, the ground at 9 °C, the neighbors at 15 °C.
The pump: water from 20 to 55 °C, which returns 5 °C cooler.
"Water" is the lowest whole degree that keeps every room warm. Where the pump
can't make that, it says "none", and then what the coldest room would need.

EACH UPGRADE ALONE
Upgrade                    Change           Water  House loses  Held up by
As the house stands                         53 °C       5249 W  Living room
Living room: Front window  U 2.8 → U 1.2    52 °C       5000 W  Bathroom
Living room: Front window  U 2.8 → U 0.7    52 °C       4922 W  Bathroom
Bathroom: Towel radiator   1250 W → 2000 W  53 °C       5249 W  Living room

THE TICKED UPGRADES, ONE AFTER ANOTHER
Upgrade                      Change           Water  House loses  Held up by
As the house stands                           53 °C       5249 W  Living room
+ Living room: Front window  U 2.8 → U 0.7    52 °C       4922 W  Bathroom
+ Bathroom: Towel radiator   1250 W → 2000 W  51 °C       4922 W  Bedroom

ROOM BY ROOM
Room         Kept at  Loses now  Needs now  Loses after  Needs after
Living room    20 °C     2219 W      53 °C       1891 W        50 °C
Kitchen        20 °C      770 W      49 °C        770 W        49 °C
Hall           15 °C      153 W      34 °C        153 W        34 °C
Bedroom        18 °C      873 W      51 °C        873 W        51 °C
Study          20 °C      679 W      46 °C        679 W        46 °C
Bathroom       22 °C      556 W      52 °C        556 W        44 °C
