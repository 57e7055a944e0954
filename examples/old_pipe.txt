Floor 1400 x 700 mm, slope 2%, doorway limit 46.0 mm

Drain      Mortar  Bags  At doorway  Result
Old pipe  31.83 L     3     41.4 mm  recommended
New pipe  31.83 L     3     46.2 mm  rejected: 0.2 mm too high
Channel   43.55 L     4     46.3 mm  rejected: 0.3 mm too high

Recommended: Old pipe
  Set the drain at a height of 27.0 mm.
  The mortar is 23.1 to 46.3 mm deep.
  It takes 31.83 L, or 35.01 L with 10% waste.
  Buy 3 bags of 12.5 L.

Guide heights: the top of the mortar, in mm above your level line
y \ x     0   100   600   700   780  1200  1400
    0  42.9  41.1  33.5  32.7  32.5  36.6  40.0
  330  41.5  39.5  29.5  27.5  27.0  34.3  38.3
  600  42.5  40.6  32.4  31.6  31.3  35.9  39.5
  700  43.2  41.4  34.2  33.5  33.3  37.1  40.4

Guide depths: the same points, in mm above the old floor
y \ x     0   100   600   700   780  1200  1400
    0  43.1  41.1  32.6  31.7  31.4  34.6  37.5
  330  43.1  40.4  26.8  24.1  23.5  30.1  33.8
  600  45.1  42.7  31.6  30.2  29.4  31.3  33.5
  700  46.3  44.0  34.2  33.0  32.2  32.4  33.9

Depth map: each character is 24 mm across and 48 mm down
+-----------------------------------------------------------+
|####******+++++++========-------------------=========++++++|
|###******++++++=======-------------------------========++++|
|###*****++++++======-------:::::::::::::---------========++|
|###*****+++++======------::::::::::::::::::--------========|
|###*****+++++=====-----::::::........::::::::-------=======|
|###*****++++=====-----:::::....OOO.....::::::::------======|
|###*****++++=====-----::::....OOOOO......:::::::------=====|
|###*****++++=====----:::::....OOOOO......:::::::-------====|
|####****+++++=====----:::::.....O.......::::::::-------====|
|####*****+++++=====-----::::::........:::::::::--------====|
|#####*****+++++=====-----:::::::::::::::::::::---------====|
|@#####*****+++++======------::::::::::::::::----------=====|
|@@#####*****++++++======------------:----------------======|
|@@@#####******++++++=======-------------------------=======|
|@@@@#####******+++++++=========-------------------=========|
+----DDDDDDDDDDDDDDDDDDDDDDDDDD-----------------------------+
  .  23.1 to 26.1 mm
  :  26.1 to 29.1 mm
  -  29.1 to 32.1 mm
  =  32.1 to 35.1 mm
  +  35.1 to 38.1 mm
  *  38.1 to 41.1 mm
  #  41.1 to 44.1 mm
  @  44.1 to 46.3 mm
  O  drain
  D  doorway
