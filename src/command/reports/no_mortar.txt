Floor 600 x 600 mm, slope 2%, doorway limit 10.0 mm

Drain    Mortar  Bags  At doorway  Result
Channel  0.00 L     0     10.0 mm  recommended

Recommended: Channel
  Set the drain at a height of 0.0 mm.
  The mortar is 0.0 to 0.0 mm deep.
  It takes 0.00 L, or 0.00 L with 10% waste.
  Buy 0 bags of 12.5 L.

Guide heights: the top of the mortar, in mm above your level line
y \ x     0   300   600
    0   0.0   0.0   0.0
  100   0.0   0.0   0.0
  300   4.0   4.0   4.0
  600  10.0  10.0  10.0

Guide depths: the same points, in mm above the old floor
y \ x    0  300  600
    0  0.0  0.0  0.0
  100  0.0  0.0  0.0
  300  0.0  0.0  0.0
  600  0.0  0.0  0.0

Depth map: each character is 10 mm across and 20 mm down
+------------------------------------------------------------+
|OOOOOOOOOOOOOOOOOOOOOOOOOOOOOOOOOOOOOOOOOOOOOOOOOOOOOOOOOOOO|
|OOOOOOOOOOOOOOOOOOOOOOOOOOOOOOOOOOOOOOOOOOOOOOOOOOOOOOOOOOOO|
|OOOOOOOOOOOOOOOOOOOOOOOOOOOOOOOOOOOOOOOOOOOOOOOOOOOOOOOOOOOO|
|OOOOOOOOOOOOOOOOOOOOOOOOOOOOOOOOOOOOOOOOOOOOOOOOOOOOOOOOOOOO|
|OOOOOOOOOOOOOOOOOOOOOOOOOOOOOOOOOOOOOOOOOOOOOOOOOOOOOOOOOOOO|
|............................................................|
|............................................................|
|............................................................|
|............................................................|
|............................................................|
|............................................................|
|............................................................|
|............................................................|
|............................................................|
|............................................................|
|............................................................|
|............................................................|
|............................................................|
|............................................................|
|............................................................|
|............................................................|
|............................................................|
|............................................................|
|............................................................|
|............................................................|
|............................................................|
|............................................................|
|............................................................|
|............................................................|
|............................................................|
+DDDDDDDDDDDDDDDDDDDDDDDDDDDDDDDDDDDDDDDDDDDDDDDDDDDDDDDDDDDD+
  .  0.0 to 0.0 mm
  O  drain
  D  doorway
