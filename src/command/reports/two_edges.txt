Floor 1000 x 700 mm, slope 2% to 4.5%, doorway limit 40.0 mm

Drain           Mortar  Bags  At doorway  Steepest  Result
Center, level  19.09 L     2     32.4 mm     3.74%  fits
Center         18.06 L     2     32.4 mm     2.00%  recommended

Recommended: Center
  Set the drain at a height of 21.1 mm.
  The mortar is 20.0 to 33.6 mm deep.
  It takes 18.06 L, or 19.87 L with 10% waste.
  Buy 2 bags of 12.5 L.

Guide heights: the top of the mortar, in mm above your level line
y \ x     0   500  1000
    0  32.4  27.1  32.4
  350  30.1  21.1  30.1
  700  32.4  27.1  32.4

Guide depths: the same points, in mm above the old floor
y \ x     0   500  1000
    0  32.8  26.2  30.1
  350  30.9  20.3  27.6
  700  33.6  26.3  29.6

Depth map: each character is 17 mm across and 34 mm down
+-----------------------------------------------------------+
|##******+++++++============-----------=============++++++++D
|#******++++++=========---------------------==========++++++D
|******++++++=======---------------------------=========++++D
|*****++++++======----------:::::::::------------========+++D
|****++++++======-------:::::::::::::::::---------========++D
|***++++++======------:::::::::::::::::::::---------=======+D
|***+++++======-----::::::::.......::::::::::--------=======D
|***+++++=====-----:::::::............::::::::-------=======D
|**+++++======-----:::::.....OOO.......::::::::-------======D
|**+++++=====-----::::::...OOOOOOO......:::::::-------======D
|**+++++=====-----:::::....OOOOOOO......:::::::-------======D
|***+++++=====-----:::::...OOOOOO.......:::::::-------======D
|***+++++=====-----::::::..............::::::::-------======D
|***+++++======-----:::::::..........:::::::::--------======D
|****+++++======-----::::::::::::::::::::::::--------=======D
|*****+++++======------::::::::::::::::::::---------========D
|*****++++++======--------::::::::::::::----------=========+D
|#*****++++++=======-----------------------------=========++D
|##******++++++========-----------------------==========++++D
|###******+++++++=========-----------------============+++++D
|####******++++++++=============-----================+++++++D
+-----------------------------------------------------------+
  .  20.0 to 22.0 mm
  :  22.0 to 24.0 mm
  -  24.0 to 26.0 mm
  =  26.0 to 28.0 mm
  +  28.0 to 30.0 mm
  *  30.0 to 32.0 mm
  #  32.0 to 33.6 mm
  O  drain
  D  doorway
