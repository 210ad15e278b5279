sheet 2440 x 1220 <->
blade 3

+----------------+----------------+------------------+-----+
| Left side      | Right side     | Top              |     |
| 720 x 560      | 720 x 560      | 800 x 560        |     |
| <->            | <->            | <->              |     |
+----------------+-+--------------+--+------------+--+     |
| Shelf            | Drawer front    | Back       |        |
| 764 x 540        | 760 x 180 <->   | 600 x 540  |        |
| <->              +-----------------+            |        |
|                  | Rail 760 x 100  |            |        |
+------------------+-----------------+------------+--------+
