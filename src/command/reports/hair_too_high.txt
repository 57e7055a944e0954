Floor 1000 x 999 mm, slope 2%, doorway limit 50.0 mm

Drain   Mortar  Bags  At doorway  Result
C      37.56 L     4     48.5 mm  recommended

Recommended: C
  Set the drain at a height of 30.5 mm.
  The mortar is 30.1 to 48.5 mm deep.
  It takes 37.56 L, or 37.56 L with 0% waste.
  Buy 4 bags of 12.5 L.

Guide heights: the top of the mortar, in mm above your level line
y \ x     0   100   600   700  1000
    0  30.5  30.5  30.5  30.5  30.5
  100  30.5  30.5  30.5  30.5  30.5
  600  40.5  40.5  40.5  40.5  40.5
  999  48.5  48.5  48.5  48.5  48.5

Guide depths: the same points, in mm above the old floor
y \ x     0   100   600   700  1000
    0  30.5  30.5  30.5  30.5  30.5
  100  30.5  30.5  30.3  30.3  30.1
  600  40.5  40.3  39.1  38.9  38.1
  999  48.5  48.1  46.1  45.7  44.5

Depth map: each character is 17 mm across and 34 mm down
+-----------------------------------------------------------+
|OOOOOOOOOOOOOOOOOOOOOOOOOOOOOOOOOOOOOOOOOOOOOOOOOOOOOOOOOOO|
|OOOOOOOOOOOOOOOOOOOOOOOOOOOOOOOOOOOOOOOOOOOOOOOOOOOOOOOOOOO|
|OOOOOOOOOOOOOOOOOOOOOOOOOOOOOOOOOOOOOOOOOOOOOOOOOOOOOOOOOOO|
|...........................................................|
|...........................................................|
|...........................................................|
|...........................................................|
|:::::::::::::::::::::::::::::..............................|
|:::::::::::::::::::::::::::::::::::::::::::::::::::::::::::|
|:::::::::::::::::::::::::::::::::::::::::::::::::::::::::::|
|:::::::::::::::::::::::::::::::::::::::::::::::::::::::::::|
|--------:::::::::::::::::::::::::::::::::::::::::::::::::::|
|-------------------------------::::::::::::::::::::::::::::|
|---------------------------------------------------::::::::|
|-----------------------------------------------------------|
|-----------------------------------------------------------|
|================-------------------------------------------|
|================================---------------------------|
|==============================================-------------|
|===========================================================|
|+++++++====================================================|
|+++++++++++++++++++++======================================|
|+++++++++++++++++++++++++++++++++==========================|
|++++++++++++++++++++++++++++++++++++++++++++===============|
|*+++++++++++++++++++++++++++++++++++++++++++++++++++++=====|
|*************++++++++++++++++++++++++++++++++++++++++++++++|
|***********************++++++++++++++++++++++++++++++++++++|
|*********************************++++++++++++++++++++++++++|
|******************************************+++++++++++++++++|
|####********************************************+++++++++++|
+-----DDDDDDDDDDDDDDDDDDDDDDDDDDDDDDDDDDDDD-----------------+
  .  30.1 to 33.1 mm
  :  33.1 to 36.1 mm
  -  36.1 to 39.1 mm
  =  39.1 to 42.1 mm
  +  42.1 to 45.1 mm
  *  45.1 to 48.1 mm
  #  48.1 to 48.5 mm
  O  drain
  D  doorway
