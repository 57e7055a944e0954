Floor 1500 x 900 mm, slope 2%, doorway limit 34.5 mm

Drain          Mortar  Bags  At doorway  Result
Center        41.90 L     4     40.2 mm  rejected: 5.7 mm too high
Old pipe      46.03 L     5     49.8 mm  rejected: 15.3 mm too high
Back channel  40.04 L     4     41.2 mm  rejected: 6.7 mm too high
Left channel  41.64 L     4     34.5 mm  recommended

Recommended: Left channel
  Set the drain at a height of 20.2 mm.
  The mortar is 20.0 to 43.5 mm deep.
  It takes 41.64 L, or 45.80 L with 10% waste.
  Buy 4 bags of 12.5 L.

Guide heights: the top of the mortar, in mm above your level line
y \ x     0    20    90   100   600   800  1200  1500
    0  21.3  21.2  21.2  21.3  30.5  34.5  42.5  48.5
   50  20.6  20.2  20.2  20.4  30.4  34.4  42.4  48.4
  600  20.6  20.2  20.2  20.4  30.4  34.4  42.4  48.4
  850  20.6  20.2  20.2  20.4  30.4  34.4  42.4  48.4
  900  21.3  21.2  21.2  21.3  30.5  34.5  42.5  48.5

Guide depths: the same points, in mm above the old floor
y \ x     0    20    90   100   600   800  1200  1500
    0  21.3  21.2  21.0  21.0  28.9  32.2  38.3  43.5
   50  20.8  20.3  20.1  20.3  28.3  31.5  38.1  43.3
  600  23.6  23.1  22.5  22.6  28.6  31.3  37.8  41.4
  850  25.3  24.8  24.2  24.3  30.3  32.9  38.3  40.6
  900  26.3  26.1  25.5  25.5  30.7  33.2  38.5  40.5

Depth map: each character is 25 mm across and 50 mm down
+------------------------------------------------------------+
|...........:::::::-------========+++++++********#######@@@@@|
|OOOO.......::::::::--------=======+++++++*******#######@@@@@|
|OOOO.......:::::::::--------=======+++++++*******######@@@@@|
|OOOO.......::::::::::---------======++++++*******#######@@@@|
|OOOO........::::::::::----------=====++++++******#######@@@@|
|OOOO........::::::::::::---------=====+++++*******#######@@@|
|OOOO.......:::::::::::::---------=====+++++*******#######@@@|
|OOOO......::::::::::::----------======+++++*******#######@@@|
|OOOO.....:::::::::::-----------======++++++******########@@@|
|OOOO....:::::::::::-----------======++++++*******#########@@|
|OOOO...::::::::::-----------=======+++++++*******#########@@|
|OOOO..::::::::::----------========+++++++********#########@@|
|OOOO.::::::::::----------========+++++++*********##########@|
|OOOO::::::::::----------=========+++++++********###########@|
|OOOO:::::::::----------=========+++++++*********############|
|OOOO:::::::----------==========++++++++********#############|
|OOOO::::::----------==========++++++++*********#############|
|:::::::::----------==========++++++++*********##############|
+----DDDDDDDDDDDDDDDDDDDDDDDDDDDD----------------------------+
  .  20.0 to 23.0 mm
  :  23.0 to 26.0 mm
  -  26.0 to 29.0 mm
  =  29.0 to 32.0 mm
  +  32.0 to 35.0 mm
  *  35.0 to 38.0 mm
  #  38.0 to 41.0 mm
  @  41.0 to 43.5 mm
  O  drain
  D  doorway
