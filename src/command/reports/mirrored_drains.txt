Floor 1200 x 800 mm, slope 2%, doorway limit 40.0 mm

Drain   Mortar  Bags  At doorway  Result
Left   27.60 L     3     28.1 mm  recommended
Right  27.60 L     3     38.6 mm  fits

Recommended: Left
  Set the drain at a height of 20.6 mm.
  The mortar is 20.0 to 36.3 mm deep.
  It takes 27.60 L, or 30.36 L with 10% waste.
  Buy 3 bags of 12.5 L.

Guide heights: the top of the mortar, in mm above your level line
y \ x     0   300   600  1200
    0  29.6  27.6  29.6  39.3
  100  28.1  25.6  28.1  38.6
  400  25.6  20.6  25.6  37.6
  600  26.9  23.6  26.9  38.1
  700  28.1  25.6  28.1  38.6
  800  29.6  27.6  29.6  39.3

Guide depths: the same points, in mm above the old floor
y \ x     0   300   600  1200
    0  25.6  28.1  34.6  35.3
  100  24.3  26.0  32.8  34.7
  400  22.1  20.6  29.1  34.1
  600  23.6  23.4  29.6  34.8
  700  25.0  25.3  30.5  35.5
  800  26.6  27.1  31.6  36.3

Depth map: each character is 20 mm across and 40 mm down
+------------------------------------------------------------+
|:::::::------------=======++++++++++++++++++++++++++++++++**|
|::::::::::::---------======+++++++++++++++++++++++++++++++++|
D:::::::::::::::--------======+++++++++++++++++++++++++++++++|
D::::::::::::::::::-------=====++++++++++++++++++++++++++++++|
D::::::::::::::::::::------============++++++++++++++++++++++|
D.............:::::::::-----===============++++++++++++++++++|
D................:::::::-----================++++++++++++++++|
D..................::::::-----=================++++++++++++++|
D.............OOOO...:::::----==================+++++++++++++|
D............OOOOOO..:::::-----=================+++++++++++++|
D............OOOOOO..:::::-----=================+++++++++++++|
D.............OOOO...:::::-----=================+++++++++++++|
D...................::::::-----=================+++++++++++++|
D..................::::::------================++++++++++++++|
D::.............::::::::------=================++++++++++++++|
D::::::::::::::::::::::-------===============++++++++++++++++|
D:::::::::::::::::::::-------===============++++++++++++++++*|
D::::::::::::::::::---------==============+++++++++++++++++**|
|:::::::::::::::----------==============+++++++++++++++++****|
|------------------------============++++++++++++++++++******|
+------------------------------------------------------------+
  .  20.0 to 23.0 mm
  :  23.0 to 26.0 mm
  -  26.0 to 29.0 mm
  =  29.0 to 32.0 mm
  +  32.0 to 35.0 mm
  *  35.0 to 36.3 mm
  O  drain
  D  doorway
