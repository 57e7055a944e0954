Floor 600 x 500 mm, slope 8.33%, doorway limit 40.0 mm

Drain       Mortar  Bags  At doorway  Result
High side  14.35 L     1     32.5 mm  fits
Low side    7.18 L     1     32.5 mm  fits
Wall        6.24 L     1     32.3 mm  recommended

Recommended: Wall
  Set the drain at a height of -12.7 mm.
  The mortar is 15.0 to 28.4 mm deep.
  It takes 6.24 L, or 6.71 L with 7.5% waste.
  Buy 1 bag of 25 L.

Guide heights: the top of the mortar, in mm above your level line
y \ x     0   400    540    600
    0  32.5  -0.3   -8.5   -8.5
   50  32.3  -1.0  -12.7  -12.7
  400  32.3  -1.0  -12.7  -12.7
  450  32.3  -1.0  -12.7  -12.7
  500  32.5  -0.3   -8.5   -8.5

Guide depths: the same points, in mm above the old floor
y \ x     0   400   540   600
    0  23.2  17.7  18.9  22.9
   50  23.6  17.3  15.1  19.2
  400  27.2  19.9  18.0  22.2
  450  27.7  20.3  18.4  22.6
  500  28.4  21.4  23.0  27.2

Depth map: each character is 10 mm across and 20 mm down
+------------------------------------------------------------+
|+==============--------------:::::::::::::::........:::---==|
|++=============-------------::::::::::::::.............:::--|
D+++=============-------------:::::::::::::............OOOOOO|
D++++=============-------------:::::::::::::...........OOOOOO|
D++++++============-------------:::::::::::::..........OOOOOO|
D+++++++============-------------:::::::::::::.........OOOOOO|
D++++++++============------------::::::::::::::........OOOOOO|
D+++++++++============------------::::::::::::::.......OOOOOO|
D++++++++++============------------::::::::::::::......OOOOOO|
D+++++++++++============------------::::::::::::::.....OOOOOO|
D*+++++++++++============------------::::::::::::::....OOOOOO|
D**+++++++++++============------------::::::::::::::...OOOOOO|
D***+++++++++++============------------::::::::::::::..OOOOOO|
D****+++++++++++===========-------------::::::::::::::.OOOOOO|
D*****+++++++++++===========-------------::::::::::::::OOOOOO|
D******+++++++++++===========-------------:::::::::::::OOOOOO|
D*******+++++++++++===========-------------::::::::::::OOOOOO|
D********+++++++++++==========---------------::::::::::OOOOOO|
D*********+++++++++++==========---------------:::::::::OOOOOO|
D**********+++++++++++==========---------------::::::::OOOOOO|
D#**********++++++++++===========---------------:::::::OOOOOO|
D##**********++++++++++===========---------------::::::OOOOOO|
D###**********++++++++++===========---------------:::::OOOOOO|
|####**********++++++++++============-------------------===++|
|######**********+++++++++===============------------===+++**|
+------------------------------------------------------------+
  .  15.0 to 17.0 mm
  :  17.0 to 19.0 mm
  -  19.0 to 21.0 mm
  =  21.0 to 23.0 mm
  +  23.0 to 25.0 mm
  *  25.0 to 27.0 mm
  #  27.0 to 28.4 mm
  O  drain
  D  doorway
