Floor 1500 x 900 mm, slope 2%, doorway limit 41.0 mm

Drain          Mortar  Bags  At doorway  Result
Center        41.89 L     4     40.2 mm  fits
Old pipe      45.98 L     5     49.8 mm  rejected: 8.8 mm too high
Back channel  40.04 L     4     41.2 mm  rejected: 0.2 mm too high
Left channel  41.57 L     4     34.4 mm  recommended

Recommended: Left channel
  Set the drain at a height of 20.2 mm.
  The mortar is 20.0 to 43.4 mm deep.
  It takes 41.57 L, or 45.73 L with 10% waste.
  Buy 4 bags of 12.5 L.
