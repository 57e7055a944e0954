Floor 900 x 800 mm, slope 2% to 4%, doorway limit 45.0 mm

Drain    Mortar  Bags  At doorway  Steepest  Result
Center  27.23 L     3     44.2 mm     3.47%  recommended

Recommended: Center
  Set the drain at a height of 33.0 mm.
  Mark the edge at a height of 44.2 mm on every wall.
  The mortar is 28.6 to 47.5 mm deep.
  It takes 27.23 L, or 29.95 L with 10% waste.
  Buy 3 bags of 12.5 L.

Guide heights: the top of the mortar, in mm above your level line
y \ x     0   100   450   600   700   900
    0  44.2  44.2  44.2  44.2  44.2  44.2
  380  44.2  41.4  33.0  35.7  38.5  44.2
  600  44.2  41.4  38.1  38.2  38.7  44.2
  800  44.2  44.2  44.2  44.2  44.2  44.2

Guide depths: the same points, in mm above the old floor
y \ x     0   100   450   600   700   900
    0  44.3  43.8  42.1  41.6  41.3  40.7
  380  45.5  41.5  28.9  31.3  34.0  39.5
  600  46.6  42.8  35.9  35.0  34.8  38.9
  800  47.5  46.8  44.2  42.3  41.0  38.4

Depth map: each character is 15 mm across and 30 mm down
+------------------------------------------------------------+
|***++++++++++++++++++++++++++++++++++++++++++++++===========|
|**++++++++++++++++++++++++==================================|
|**+++++++++++++=============================================|
|**++++++==============================---------------=======|
|**++++++==============-------------------------------=======|
|**++++++=======--------------------------------------=======|
|**++++++=====--------------:::::::::::::::::::--------======|
|***+++++=====--------:::::::::::::::::::::::::--------======|
|***+++++=====------::::::::::::::::::::::::::::-------======|
|***+++++=====-----::::::::.............::::::::--------=====|
|***+++++=====-----::::::....OOOO........:::::::--------=====|
|***+++++=====-----:::::...OOOOOOOO......::::::::-------=====|
|***+++++=====-----:::::...OOOOOOOO.......:::::::--------====|
|***+++++=====-----:::::...OOOOOOOO.......:::::::--------====|
|****++++=====-----::::::...OOOOOO.......::::::::--------====|
|****+++++=====-----::::::...............::::::::--------====|
|****+++++=====------:::::::::..........:::::::::--------====|
|****++++++=====------::::::::::::::::::::::::::---------====|
|*****+++++=====-----------:::::::::::::::::::::---------====|
|*****+++++======----------------------::::::::----------====|
|*****++++++============---------------------------------====|
|******+++++====================-------------------------====|
|#*****+++++++++++++=====================----------------====|
|#*****+++++++++++++++++++++=====================--------====|
|#************++++++++++++++++++++++===================--====|
|#*********************++++++++++++++++++++==================|
|#####**************************++++++++++++++++=============|
+------DDDDDDDDDDDDDDDDDDDDDDDDDDDDDDDDDDDDDDDDD-------------+
  .  28.6 to 31.6 mm
  :  31.6 to 34.6 mm
  -  34.6 to 37.6 mm
  =  37.6 to 40.6 mm
  +  40.6 to 43.6 mm
  *  43.6 to 46.6 mm
  #  46.6 to 47.5 mm
  O  drain
  D  doorway
