Floor 910 x 710 mm, slope 2.1% to 3.5%, doorway limit 26.5 mm

Drain    Mortar  Bags  At doorway  Steepest  Result
Square  14.51 L     2     26.5 mm     3.50%  recommended

Recommended: Square
  Set the drain at a height of 16.0 mm.
  Mark the edge at a height of 26.5 mm on every wall.
  The mortar is 16.0 to 26.5 mm deep.
  It takes 14.51 L, or 15.96 L with 10% waste.
  Buy 2 bags of 12.5 L.

Guide heights: the top of the mortar, in mm above your level line
y \ x     0   150   300   400   510   600   750   900   910
    0  26.5  26.5  26.5  26.5  26.5  26.5  26.5  26.5  26.5
  300  26.5  22.6  18.7  16.0  16.0  18.4  22.3  26.3  26.5
  410  26.5  22.6  18.7  16.0  16.0  18.4  22.3  26.3  26.5
  600  26.5  22.7  22.7  22.7  22.7  22.7  22.7  26.3  26.5
  710  26.5  26.5  26.5  26.5  26.5  26.5  26.5  26.5  26.5

Guide depths: the same points, in mm above the old floor
y \ x     0   150   300   400   510   600   750   900   910
    0  26.5  26.5  26.5  26.5  26.5  26.5  26.5  26.5  26.5
  300  26.5  22.6  18.7  16.0  16.0  18.4  22.3  26.3  26.5
  410  26.5  22.6  18.7  16.0  16.0  18.4  22.3  26.3  26.5
  600  26.5  22.7  22.7  22.7  22.7  22.7  22.7  26.3  26.5
  710  26.5  26.5  26.5  26.5  26.5  26.5  26.5  26.5  26.5

Depth map: each character is 16 mm across and 32 mm down
+---------DDDDDDDDDDDDDDDDDDDDDDDDDDDDDDDDDDDDDD----------+
|*+++++++++++++++++++++++++++++++++++++++++++++++++++++++*|
|*+++++++++++++++++++++++++++++++++++++++++++++++++++++++*|
|*+++++=============================================+++++*|
|*+++++=============================================+++++*|
|*+++++=====-----------------------------------=====+++++*|
|*+++++=====-----------------------------------=====+++++*|
|*+++++=====----::::::::::::::::::::::::::-----=====+++++*|
|*+++++=====----::::::::::::::::::::::::::-----=====+++++*|
|*+++++=====----:::::.................::::-----=====+++++*|
|*+++++=====----:::::.....OOOOOOO.....::::-----=====+++++*|
|*+++++=====----:::::.....OOOOOOO.....::::-----=====+++++*|
|*+++++=====----:::::.....OOOOOOO.....::::-----=====+++++*|
|*+++++=====----:::::.....OOOOOOO.....::::-----=====+++++*|
|*+++++=====----:::::.................::::-----=====+++++*|
|*+++++=====----:::::.................::::-----=====+++++*|
|*+++++=====----::::::::::::::::::::::::::-----=====+++++*|
|*+++++=====-----------------------------------=====+++++*|
|*+++++=====-----------------------------------=====+++++*|
|*+++++=============================================+++++*|
|*+++++=============================================+++++*|
|*+++++++++++++++++++++++++++++++++++++++++++++++++++++++*|
|*+++++++++++++++++++++++++++++++++++++++++++++++++++++++*|
|*********************************************************|
+---------------------------------------------------------+
  .  16.0 to 18.0 mm
  :  18.0 to 20.0 mm
  -  20.0 to 22.0 mm
  =  22.0 to 24.0 mm
  +  24.0 to 26.0 mm
  *  26.0 to 26.5 mm
  O  drain
  D  doorway
