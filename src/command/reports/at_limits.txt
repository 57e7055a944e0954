Floor 1200 x 1200 mm, slope 2%, doorway limit 27.5 mm

Drain   Mortar  Bags  At doorway  Result
C      40.05 L     4     27.5 mm  recommended

Recommended: C
  Set the drain at a height of 21.5 mm.
  The mortar is 20.0 to 41.7 mm deep.
  It takes 40.05 L, or 44.05 L with 10% waste.
  Buy 4 bags of 12.5 L.

Guide heights: the top of the mortar, in mm above your level line
y \ x     0   300   350   600  1200
    0  27.9  23.5  23.5  26.9  38.7
  100  27.5  21.5  21.5  26.5  38.5
  600  27.5  21.5  21.5  26.5  38.5
 1100  27.5  21.5  21.5  26.5  38.5
 1200  27.9  23.5  23.5  26.9  38.7

Guide depths: the same points, in mm above the old floor
y \ x     0   300   350   600  1200
    0  25.9  22.0  22.1  25.9  38.7
  100  25.5  20.0  20.1  25.6  38.8
  600  25.0  20.0  20.2  26.0  40.0
 1100  24.6  20.0  20.3  26.5  41.3
 1200  24.9  22.0  22.3  26.9  41.7

Depth map: each character is 20 mm across and 40 mm down
+------------------------------------------------------------+
|::::::::...............::::::::-------=======+++++++*******#|
|:::::::.................:::::::-------=======+++++++******##|
D:::::::........OOO......:::::::-------=======++++++*******##|
D:::::::........OOO......:::::::-------======+++++++*******##|
D:::::::........OOO......:::::::-------======+++++++*******##|
D:::::::........OOO......:::::::------=======+++++++*******##|
D::::::.........OOO......:::::::------=======+++++++******###|
D::::::.........OOO......:::::::------=======+++++++******###|
D::::::.........OOO......::::::-------=======++++++*******###|
D::::::.........OOO......::::::-------=======++++++*******###|
D::::::.........OOO......::::::-------======+++++++*******###|
D::::::.........OOO......::::::-------======+++++++******####|
D::::::.........OOO......::::::-------======+++++++******####|
D::::::.........OOO......::::::-------======+++++++******####|
D::::::.........OOO......::::::------=======++++++*******####|
D::::::.........OOO......::::::------=======++++++*******####|
D::::::.........OOO......::::::------=======++++++******#####|
D::::::.........OOO.....:::::::------=======++++++******#####|
D::::::.........OOO.....:::::::------======+++++++******#####|
D::::::.........OOO.....:::::::------======+++++++******#####|
D::::::.........OOO.....:::::::------======++++++*******#####|
D::::::.........OOO.....:::::::------======++++++******######|
D::::::.........OOO.....::::::-------======++++++******######|
D:::::..........OOO.....::::::-------======++++++******######|
D:::::..........OOO.....::::::-------======++++++******######|
D:::::..........OOO.....::::::------=======++++++******######|
D:::::..........OOO.....::::::------======+++++++******######|
D:::::..........OOO.....::::::------======++++++******######@|
|:::::..................::::::------======++++++******######@|
|::::::................::::::-------======++++++******######@|
+------------------------------------------------------------+
  .  20.0 to 23.0 mm
  :  23.0 to 26.0 mm
  -  26.0 to 29.0 mm
  =  29.0 to 32.0 mm
  +  32.0 to 35.0 mm
  *  35.0 to 38.0 mm
  #  38.0 to 41.0 mm
  @  41.0 to 41.7 mm
  O  drain
  D  doorway
