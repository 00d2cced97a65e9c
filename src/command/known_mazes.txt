slime --seed 0 --width 4 --height 4 --level easy
+---+---+---+---+
|             S |
+---+   +---+   +
            |   |
+---+   +   +   +
|         R |   |
+---+---+   +---+
|               |
+---+---+---+---+

slime --seed 52 --width 4 --height 10 --level hard
+---+---+---+---+
|               |
+---+   +   +   +
|   |           |
+   +   +   +   +
| S |   |       |
+   +   +---+   +
|   |   | R |   |
+   +   +   +   +
    |   |   |   |
+   +   +   +   +
|   |       |   |
+   +   +---+   +
|           |   |
+   +---+   +   +
|   |   |   |   |
+   +   +---+   +
|           |   |
+   +   +---+   +
|               |
+---+---+---+---+

slime --seed 999999999 --width 5 --height 9 --level medium
+---+---+---+---+---+
|                   |
+   +---+---+   +   +
|   |       |       |
+   +---+   +   +   +
|                   |
+---+   +   +---+   +
|                   |
+---+   +   +---+   +
|   |               |
+   +   +   +---+---+
| R     |   |   |   |
+   +   +---+   +   +
|                   |
+   +   +---+   +   +
|       |       |   |
+   +---+   +   +   +
|   |     S |
+---+---+---+---+---+

slime --seed 3 --width 6 --height 8 --level medium
+---+---+---+---+---+---+
|                     S |
+   +   +   +   +   +---+
|       |               |
+   +---+   +   +---+   +
                        |
+   +   +---+   +   +   +
|   |       |   |   |   |
+---+   +---+   +   +---+
|           |   |       |
+   +   +   +---+   +   +
|   |   |   |   |       |
+   +---+   +   +   +   +
| R |           |       |
+---+   +   +   +   +   +
|           |           |
+---+---+---+---+---+---+

slime --seed 804211 --width 7 --height 7 --level easy
+---+---+---+---+---+   +---+
|       |   |   |         S |
+---+   +   +   +   +---+---+
|             R             |
+---+   +---+---+   +---+   +
|           |   |       |   |
+   +   +---+   +   +   +   +
|                           |
+   +   +   +   +---+   +---+
|   |   |       |           |
+   +   +   +---+   +---+   +
|       |           |       |
+   +---+   +   +   +   +   +
|                           |
+---+---+---+---+---+---+---+

slime --seed 1 --width 7 --height 7 --level medium
+---+---+---+---+---+---+---+
|                           |
+   +---+---+   +   +---+---+
|       |           |       |
+   +   +---+   +   +---+   +
|           |       |     R |
+   +   +---+   +---+---+   +
|               |           |
+   +   +   +   +---+   +---+
|                           |
+   +   +   +   +   +---+---+
|           |               |
+---+   +   +---+---+---+   +
|           |     S         |
+---+---+---+---+---+   +---+

slime --seed 2 --width 7 --height 7 --level hard
+---+---+---+---+---+---+---+
|                           |
+---+---+---+   +   +---+   +
|           |           | R |
+   +---+   +   +---+---+   +
|       |       |   |       |
+---+   +   +   +   +   +   +
|                           |
+---+   +   +---+---+   +   +
|           |   |           |
+   +   +   +   +---+   +---+
|           |           |   |
+   +   +   +   +---+   +   +
|               |         S |
+---+---+---+---+---+   +---+

slime --seed 31 --width 8 --height 6 --level easy
+---+---+---+---+---+---+---+   +
|                         S     |
+---+   +---+---+   +   +---+   +
|                   |           |
+   +---+   +   +   +---+---+   +
|       |         R     |   |   |
+---+   +---+   +---+   +   +   +
|               |           |   |
+   +   +   +   +---+---+   +   +
|       |       |       |   |   |
+   +   +   +   +   +---+---+   +
|       |                       |
+---+---+---+---+---+---+---+---+

slime --seed 7 --width 9 --height 5 --level hard
+---+---+---+---+---+---+---+---+---+
|                         R         |
+---+---+   +   +   +   +---+---+   +
|   |   |               |   |       |
+   +   +   +   +   +---+   +   +   +
|   |           |               |   |
+   +   +---+---+   +   +   +---+   +
  S |       |                   |   |
+   +   +---+   +   +   +   +---+   +
|           |           |           |
+---+---+---+---+---+---+---+---+---+

slime --seed 123456789 --width 10 --height 4 --level medium
+---+---+---+---+---+---+---+---+---+---+
|         R |               |           |
+   +---+   +   +---+   +   +   +   +   +
|               |   |               |   |
+---+---+   +---+   +   +---+---+   +   +
|   |   |   |               |   |       |
+   +   +   +   +   +---+   +   +---+   +
|                         S         |   |
+   +---+---+---+---+---+---+---+---+---+

slime --seed 18446744073709551615 --width 10 --height 10 --level hard
+---+---+---+---+---+---+---+---+---+---+
|                   |                   |
+   +   +---+---+---+---+   +   +   +   +
|           |                           |
+   +   +   +---+   +   +   +   +   +   +
|                       |               |
+---+   +   +---+   +   +   +   +   +   +
|               |             R     |   |
+   +   +---+   +---+   +---+   +   +   +
| S |   |       |   |   |       |       |
+   +   +---+   +   +---+   +   +   +   +
|               |                       |
+---+   +   +   +   +---+   +---+---+   +
|                           |   |       |
+---+   +---+   +---+---+   +   +---+   +
|       |       |           |       |   |
+   +   +---+---+---+   +   +   +---+   +
|               |       |       |   |   |
+   +   +   +   +   +   +---+   +   +   +
|               |                   |   |
+---+---+---+---+---+---+---+---+   +---+
