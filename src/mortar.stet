// How much mortar to buy.
import ./bed { Thickness }
import ./units { Percent, Volume, volume_per_liter }

pub type Liters = Decimal(2)
pub type BagYield = Liters where it >= 0.01
pub type Waste = Percent where 0 <= it <= 100

pub data Mortar { min_thickness: Thickness, liters_per_bag: BagYield, waste_percent: Waste }

// Both sides are multiplied by 10,000, since a percentage has two decimal places.
pub spec fn Mortar.covers(self, bags: Int, volume: Int) -> Bool {
  bags * @liters_per_bag.units * 40_000_000 * 10_000 >= volume * (10_000 + @waste_percent.units)
}

pub fn Mortar.bags_for(self, volume: Volume) -> Int {
  // The bags cover the volume plus waste, and one fewer wouldn't.
  claim @covers(result, volume) and not @covers(result - 1, volume)

  // Nobody is sent away without a bag for a bed that needs some mortar.
  claim (result >= 1) == (volume > 0)
  claim never panics

  // Rounding up twice loses nothing, since a bag holds a whole number of hundredths.
  liters(volume, @waste_percent).units.ceil_div(@liters_per_bag.units)
}

// Returns the volume plus waste, rounded up to a hundredth of a liter.
pub fn liters(volume: Volume, waste: Waste = 0) -> Liters {
  spec hundredth = 40_000_000 * 10_000
  claim (result.units - 1) * hundredth < volume * (10_000 + waste.units) <= result.units * hundredth

  needed = i128(volume) * (10_000 + waste.units)
  per_hundredth = volume_per_liter / 100 * 10_000
  Liters.units(Int((needed + per_hundredth - 1) / per_hundredth))
}
