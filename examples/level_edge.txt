Floor 1200 x 900 mm, slope 2% to 4%, doorway limit 39.0 mm

Drain          Mortar  Bags  At doorway  Steepest  Result
Near center   33.85 L     3     38.8 mm     3.74%  recommended
Off center    38.99 L     4     45.0 mm     7.40%  rejected: 6.0 mm too high, too steep
Old pipe      40.30 L     4     47.8 mm    15.70%  rejected: 8.8 mm too high, too steep
Back channel  31.66 L     3     40.4 mm     2.00%  rejected: 1.4 mm too high

Recommended: Near center
  Set the drain at a height of 24.5 mm.
  Mark the edge at a height of 38.8 mm on every wall.
  The mortar is 20.0 to 43.3 mm deep.
  It takes 33.85 L, or 37.23 L with 10% waste.
  Buy 3 bags of 12.5 L.

Guide heights: the top of the mortar, in mm above your level line
y \ x     0   100   600   620   800  1200
    0  38.8  38.8  38.8  38.8  38.8  38.8
  440  38.8  36.3  24.5  24.5  27.9  38.8
  600  38.8  36.3  28.2  28.2  28.7  38.8
  900  38.8  38.8  38.8  38.8  38.8  38.8

Guide depths: the same points, in mm above the old floor
y \ x     0   100   600   620   800  1200
    0  38.7  38.7  37.3  37.2  36.2  34.6
  440  41.1  37.2  20.9  20.9  24.0  33.5
  600  42.4  39.2  26.9  26.7  25.5  33.3
  900  43.3  42.7  39.5  39.4  38.3  31.2

Depth map: each character is 20 mm across and 40 mm down
+------------------------------------------------------------+
|##******************************************++++++++++++++++|
|##*****************+++++++++++++++++++++++++++++++++++++++++|
|##****+++++++++++++++++++++++++++++====================+++++|
|##****++++++============================================++++|
|##****++++======----------------------------------======++++|
|##****++++===------:::::::::::--------------------======++++|
|##****+++====---:::::::::::::::::::::::::::::------======+++|
|##***++++===---::::..................::::::::------======+++|
|###***+++====---::::...................::::::------======+++|
|###****+++====---:::::......OOOOOO.....::::::------======+++|
|####***++++====---:::::.....OOOOOO....:::::::------======+++|
|####****++++====----:::::...OOOOOO....::::::-------======+++|
|@####****++++====----::::::.OOOOOO...:::::::------=======+++|
|@#####****++++====-----::::::::::::::::::::-------=======+++|
|@@####*****++++=====---------::::::::::::::-------=======+++|
|@@#####****+++++========--------------------------=======+++|
|@@#####*****+++++===============------------------========++|
|@@@####*****+++++++++++++==================------=========++|
|@@@#####*********++++++++++++++++++========================+|
|@@@#####******************++++++++++++++++++================|
|@@@##############*********************++++++++++++==========|
|@@@@@@######################*****************+++++++++======|
|@@@@@@@@@@@@@@@########################*********+++++++++===|
+-----DDDDDDDDDDDDDDDDDDDDDDDDDDDDDDDDDDD--------------------+
  .  20.0 to 23.0 mm
  :  23.0 to 26.0 mm
  -  26.0 to 29.0 mm
  =  29.0 to 32.0 mm
  +  32.0 to 35.0 mm
  *  35.0 to 38.0 mm
  #  38.0 to 41.0 mm
  @  41.0 to 43.3 mm
  O  drain
  D  doorway
