Floor 1000 x 800 mm, slope 2% to 5%, doorway limit 42.0 mm

Drain    Mortar  Bags  At doorway  Steepest  Result
Wall    23.04 L     3     37.7 mm     2.00%  fits
Level   30.66 L     3     43.8 mm     3.40%  rejected: 1.8 mm too high
Pipe    28.99 L     3     41.1 mm     2.00%  fits
Corner  25.62 L     3     40.0 mm    13.04%  rejected: too steep
Strip   21.20 L     2     31.6 mm     3.18%  recommended

Recommended: Strip
  Set the drain at a height of 22.0 mm.
  Mark the edge at a height of 31.6 mm on every wall.
  The mortar is 20.0 to 33.9 mm deep.
  It takes 21.20 L, or 23.32 L with 10% waste.
  Buy 2 bags of 12.5 L.

Guide heights: the top of the mortar, in mm above your level line
y \ x     0   200   300   500   700   800  1000
    0  31.6  31.6  31.6  31.6  31.6  31.6  31.6
  370  31.6  25.2  22.0  22.0  22.0  25.2  31.6
  430  31.6  25.2  22.0  22.0  22.0  25.2  31.6
  500  31.6  25.2  23.9  23.9  23.9  25.2  31.6
  800  31.6  31.6  31.6  31.6  31.6  31.6  31.6

Guide depths: the same points, in mm above the old floor
y \ x     0   200   300   500   700   800  1000
    0  31.2  30.3  29.9  29.0  30.5  31.2  32.7
  370  32.4  25.0  21.2  20.1  20.5  23.8  30.5
  430  32.6  25.1  21.4  20.2  20.4  23.7  30.2
  500  32.9  25.3  23.3  22.1  22.1  23.5  29.8
  800  33.9  32.5  31.8  30.4  29.5  29.0  28.1

Depth map: each character is 17 mm across and 34 mm down
+-----------DDDDDDDDDDDDDDDDDDDDDDDDDDDDDDDDDDDDD-----------+
|**********++++++++++++++++++++++++++++++++****************#|
|**++++++++++++++++++++++++======++++++++++++++++++********#|
|**+++++++++++++=========================++++++++++++++++***|
|**++++============================================++++++***|
|***+++==============------------------===============+++***|
|***+++=====--------------------------------------====+++***|
|***+++===----------------::::::::::---------------===++++**|
|***+++====------:::::::::::::::::::::::::::::::---====+++**|
|***++++===---::::::::::::::::.:::::::::::::::::---====+++**|
|****+++===---::::::::.......................:::----===++++*|
|#***+++===---:::.OOOOOOOOOOOOOOOOOOOOOOOOO..:::----===++++*|
|#***+++===---:::.OOOOOOOOOOOOOOOOOOOOOOOOO..::::---====+++*|
|#***+++===---::::OOOOOOOOOOOOOOOOOOOOOOOOO..::::---====++++|
|#***+++===----:::::.........................::::----===++++|
|#***+++====---::::::::::::::................::::----====+++|
|#****+++===-------::::::::::::::::::::::::::::::----====+++|
|##***+++===----------------::::::::::::::::::::::---====+++|
|##***+++=========------------------------------------====++|
|##***+++==================---------------------------====++|
|##***++++++++++++=========================-----------====++|
|##*****++++++++++++++++++=================================+|
|##**************+++++++++++++++++++++=====================+|
|#######*****************+++++++++++++++++++++++++=========+|
|#############*****************+++++++++++++++++++++++++++==|
+-----------------------------------------------------------+
  .  20.0 to 22.0 mm
  :  22.0 to 24.0 mm
  -  24.0 to 26.0 mm
  =  26.0 to 28.0 mm
  +  28.0 to 30.0 mm
  *  30.0 to 32.0 mm
  #  32.0 to 33.9 mm
  O  drain
  D  doorway
