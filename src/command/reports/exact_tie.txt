Floor 900 x 700 mm, slope 2%, doorway limit 45.0 mm

Drain   Mortar  Bags  At doorway  Result
Right  17.99 L     2     35.0 mm  recommended
Left   17.99 L     2     35.0 mm  fits

Recommended: Right
  Set the drain at a height of 21.4 mm.
  The mortar is 20.0 to 40.0 mm deep.
  It takes 17.99 L, or 19.79 L with 10% waste.
  Buy 2 bags of 12.5 L.

Guide heights: the top of the mortar, in mm above your level line
y \ x     0   150   300   600   750   830   900
    0  38.0  35.0  32.0  26.0  23.0  21.4  21.4
  300  38.0  35.0  32.0  26.0  23.0  21.4  21.4
  600  38.0  35.0  32.0  26.0  23.0  21.4  21.4
  700  38.0  35.0  32.0  26.0  23.0  21.4  21.4

Guide depths: the same points, in mm above the old floor
y \ x     0   150   300   600   750   830   900
    0  37.0  33.4  29.7  23.7  21.4  20.1  20.4
  300  38.3  34.7  31.0  25.0  22.7  21.4  21.7
  600  39.6  36.0  32.3  26.3  24.0  22.7  23.0
  700  40.0  36.4  32.7  26.7  24.4  23.1  23.4

Depth map: each character is 15 mm across and 30 mm down
+------------------------------------------------------------+
|******++++++++========--------:::::::::::::............OOOOO|
|******++++++++========---------:::::::::::::...........OOOOO|
|******+++++++++========--------:::::::::::::...........OOOOO|
|*******++++++++========---------:::::::::::::..........OOOOO|
|*******++++++++========----------::::::::::::..........OOOOO|
|*******+++++++++========---------:::::::::::::.........OOOOO|
|********++++++++========----------::::::::::::.........OOOOO|
|********++++++++========----------:::::::::::::........OOOOO|
|********+++++++++========----------:::::::::::::.......OOOOO|
|#********++++++++========----------:::::::::::::.......OOOOO|
|#********++++++++=========----------:::::::::::::......OOOOO|
|#*********++++++++========----------:::::::::::::......OOOOO|
|##********++++++++========-----------:::::::::::::.....OOOOO|
|##********++++++++=========----------:::::::::::::.....OOOOO|
|##*********++++++++========-----------:::::::::::::....OOOOO|
|###********++++++++========------------::::::::::::....OOOOO|
|###********++++++++=========-----------:::::::::::::...OOOOO|
|###*********++++++++========------------:::::::::::::..OOOOO|
|####********++++++++========------------:::::::::::::..OOOOO|
|####********+++++++++========------------:::::::::::::.OOOOO|
|####*********++++++++========------------:::::::::::::.OOOOO|
|#####********++++++++========-------------:::::::::::::OOOOO|
|#####********+++++++++========------------:::::::::::::OOOOO|
|#####*********++++++++========-------------::::::::::::OOOOO|
+----------DDDDDDDDDDDDDDDDDDDDDDDDDDDDDDDDDDDDDDDD----------+
  .  20.0 to 23.0 mm
  :  23.0 to 26.0 mm
  -  26.0 to 29.0 mm
  =  29.0 to 32.0 mm
  +  32.0 to 35.0 mm
  *  35.0 to 38.0 mm
  #  38.0 to 40.0 mm
  O  drain
  D  doorway
