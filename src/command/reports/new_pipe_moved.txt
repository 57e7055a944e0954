Floor 1400 x 700 mm, slope 2%, doorway limit 46.3 mm

Drain      Mortar  Bags  At doorway  Result
Old pipe  31.83 L     3     41.4 mm  fits
New pipe  27.79 L     3     31.3 mm  recommended
Channel   43.55 L     4     46.3 mm  fits

Recommended: New pipe
  Set the drain at a height of 21.8 mm.
  The mortar is 20.0 to 38.6 mm deep.
  It takes 27.79 L, or 30.57 L with 10% waste.
  Buy 3 bags of 12.5 L.

Guide heights: the top of the mortar, in mm above your level line
y \ x     0   100   420   600   700  1200  1400
    0  30.8  29.3  26.3  27.4  28.7  37.3  41.1
  280  29.1  27.1  21.8  24.3  26.3  36.3  40.3
  600  31.3  29.8  27.1  28.1  29.3  37.6  41.4
  700  32.6  31.3  29.1  29.9  30.8  38.5  42.1

Guide depths: the same points, in mm above the old floor
y \ x     0   100   420   600   700  1200  1400
    0  31.0  29.3  25.8  26.6  27.7  35.3  38.6
  280  30.5  27.8  20.5  21.9  23.3  32.4  36.1
  600  34.0  31.9  27.4  27.3  27.9  32.9  35.4
  700  35.7  33.9  30.1  29.9  30.3  33.7  35.6

Depth map: each character is 24 mm across and 48 mm down
+-----------------------------------------------------------+
|====---------::::::::::::----------========+++++++********#|
|===-------:::::::::::::::::::--------=======++++++++*******|
|===------:::::::::.::::::::::::--------=======+++++++******|
|==------::::::...........::::::::-------=======+++++++*****|
|==-----:::::...OOOOO.......:::::::-------=======+++++++****|
|==-----:::::...OOOOO........:::::::-------=======+++++++***|
|==-----:::::...OOOOO.........:::::::-------=======++++++***|
|===-----:::::................:::::::-------=======+++++++**|
|====-----::::::...........:::::::::-------========+++++++**|
|=====-----:::::::::::::::::::::::---------========+++++++**|
|+=====-------::::::::::::::::::---------=========++++++++**|
|++======----------:::::::-------------==========+++++++++**|
|++++=======------------------------============++++++++++**|
|++++++=========--------------================++++++++++++**|
|*+++++++===================================+++++++++++++***|
+----DDDDDDDDDDDDDDDDDDDDDDDDDD-----------------------------+
  .  20.0 to 23.0 mm
  :  23.0 to 26.0 mm
  -  26.0 to 29.0 mm
  =  29.0 to 32.0 mm
  +  32.0 to 35.0 mm
  *  35.0 to 38.0 mm
  #  38.0 to 38.6 mm
  O  drain
  D  doorway
