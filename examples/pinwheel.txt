sheet 2440 x 1220
blade 3

+----------------+-----------+--------------------------+
| North 700x400  | East      | Tabletop                 |
|                | 400x700   | 1200 x 1100              |
+----------+-----+           |                          |
| West     |     |           |                          |
| 400x700  +-----+-----------+                          |
|          | South 700x400   |                          |
|          |                 |                          |
+----------+-----------------+--------------------------+
