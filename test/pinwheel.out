These parts interlock, so no straight cut can separate them. Move one of them.
  North (700 x 400)
  East (400 x 700)
  West (400 x 700)
  South (700 x 400)

+----------------+-----------+--------------------------+
| North 700x400 #| East #####| Tabletop                 |
|################| 400x700 ##| 1200 x 1100              |
+----------+-----+###########|                          |
| West ####|     |###########|                          |
| 400x700 #+-----+-----------+                          |
|##########| South 700x400 ##|                          |
|##########|#################|                          |
+----------+-----------------+--------------------------+
