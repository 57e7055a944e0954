Floor 800 x 600 mm, slope 2%, doorway limit -460.5 mm

Drain     Mortar  Bags  At doorway  Result
Channel  21.26 L     2   -460.5 mm  recommended

Recommended: Channel
  Set the drain at a height of -470.5 mm.
  The mortar is 36.8 to 55.0 mm deep.
  It takes 21.26 L, or 23.39 L with 10% waste.
  Buy 2 bags of 12.5 L.

Guide heights: the top of the mortar, in mm above your level line
y \ x       0      60     100     600     700     735     800
    0  -469.1  -469.9  -469.9  -469.9  -469.9  -469.9  -469.0
   30  -469.3  -470.5  -470.5  -470.5  -470.5  -470.5  -469.2
  100  -469.3  -470.5  -470.5  -470.5  -470.5  -470.5  -469.2
  600  -460.4  -460.5  -460.5  -460.5  -460.5  -460.5  -460.4

Guide depths: the same points, in mm above the old floor
y \ x     0    60   100   600   700   735   800
    0  42.9  41.7  41.4  38.1  37.5  37.3  37.8
   30  42.9  41.3  41.0  37.6  37.1  36.9  37.8
  100  43.3  41.6  41.3  37.9  37.4  37.2  38.2
  600  55.0  54.3  53.9  50.1  49.8  49.7  49.6

Depth map: each character is 14 mm across and 28 mm down
+----------------------------------------------------------+
|::::::::::::::::::::......................................|
|::::OOOOOOOOOOOOOOOOOOOOOOOOOOOOOOOOOOOOOOOOOOOOOOOOO.....|
|-:::OOOOOOOOOOOOOOOOOOOOOOOOOOOOOOOOOOOOOOOOOOOOOOOOO.....|
|-:::OOOOOOOOOOOOOOOOOOOOOOOOOOOOOOOOOOOOOOOOOOOOOOOOO.....|
|--::::::::::::::::::::::::................................|
|------::::::::::::::::::::::::::::........................|
|------------::::::::::::::::::::::::::::::::..............|
|------------------::::::::::::::::::::::::::::::::::::::::|
|-----------------------:::::::::::::::::::::::::::::::::::|
|====-------------------------:::::::::::::::::::::::::::::|
|==========------------------------------::::::::::::::::::|
|===============------------------------------------:::::::|
|=====================-------------------------------------|
|+++=======================--------------------------------|
|++++++++==========================------------------------|
|+++++++++++++==================================-----------|
|++++++++++++++++++========================================|
|**+++++++++++++++++++++===================================|
|*******+++++++++++++++++++++==============================|
|************+++++++++++++++++++++++++++++=================|
|****************++++++++++++++++++++++++++++++++++++++++++|
|********************++++++++++++++++++++++++++++++++++++++|
+-------DDDDDDDDDDDDDDDDDDDDDDDDDDDDDDDDDDDDDDDDDDD--------+
  .  36.8 to 39.8 mm
  :  39.8 to 42.8 mm
  -  42.8 to 45.8 mm
  =  45.8 to 48.8 mm
  +  48.8 to 51.8 mm
  *  51.8 to 54.8 mm
  #  54.8 to 55.0 mm
  O  drain
  D  doorway
