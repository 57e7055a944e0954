Floor 1200 x 800 mm, slope 2.08% to 4.17%, doorway limit 40.0 mm

Drain            Mortar  Bags  At doorway  Steepest  Result
Channel         29.19 L     3     36.3 mm     2.08%  fits
Channel, level  26.51 L     3     33.1 mm     3.48%  recommended

Recommended: Channel, level
  Set the drain at a height of 21.6 mm.
  Mark the edge at a height of 33.1 mm on every wall.
  The mortar is 20.0 to 34.7 mm deep.
  It takes 26.51 L, or 29.16 L with 10% waste.
  Buy 3 bags of 12.5 L.

Guide heights: the top of the mortar, in mm above your level line
y \ x     0   380   600   860  1200
    0  33.1  33.1  33.1  33.1  33.1
  100  33.1  29.6  29.6  29.6  33.1
  330  33.1  21.6  21.6  21.6  33.1
  400  33.1  21.6  21.6  21.6  33.1
  600  33.1  27.4  27.4  27.4  33.1
  700  33.1  30.3  30.3  30.3  33.1
  800  33.1  33.1  33.1  33.1  33.1

Guide depths: the same points, in mm above the old floor
y \ x     0   380   600   860  1200
    0  33.3  25.0  20.1  25.3  32.0
  100  33.7  26.9  24.9  26.4  31.8
  330  34.1  21.9  21.4  21.0  32.1
  400  34.2  22.0  21.5  21.2  32.2
  600  34.5  28.0  27.6  27.3  32.7
  700  34.6  31.1  30.7  30.4  33.0
  800  34.7  34.1  33.7  33.5  33.2

Depth map: each character is 20 mm across and 40 mm down
+------------------------------------------------------------+
|##*****+++++=====-----::::::.....::::::------======+++++****|
|##***+++++++=======-------:::::::::--------=========++++++**|
D##***+++++++============----------------===============+++**|
D###***+++++++==========================================+++**|
D###***+++==============================------------===+++***|
D###***+++===---------------------------------------===+++***|
D###***+++===----------::::::::::::::::::::::::::---===+++***|
D###***+++===----::::::::::::::::::::::::::...:::---===+++***|
D###***+++====---:::OOOOOOOOOOOOOOOOOOOOOOOO..:::---===+++***|
D###***++++===---:::OOOOOOOOOOOOOOOOOOOOOOOO.:::----===+++***|
D###****+++===---:::::::::::::::::...........:::---===++++***|
D####***+++===---:::::::::::::::::::::::::::::::---===+++***#|
D####***+++===-------------------------------------===+++***#|
D@###***+++=============---------------------------===+++***#|
D@###***+++===========================================+++***#|
D@###***++++++++++++++++++++++++++++++++==============+++***#|
D@###*********+++++++++++++++++++++++++++++++++++++++++++***#|
D@###*******************************************************#|
|@########################*********************************##|
|@@##########################################################|
+------------------------------------------------------------+
  .  20.0 to 22.0 mm
  :  22.0 to 24.0 mm
  -  24.0 to 26.0 mm
  =  26.0 to 28.0 mm
  +  28.0 to 30.0 mm
  *  30.0 to 32.0 mm
  #  32.0 to 34.0 mm
  @  34.0 to 34.7 mm
  O  drain
  D  doorway
