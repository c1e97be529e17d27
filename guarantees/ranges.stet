// No search or plan is made from a number that the model doesn't cover.

part of proved

// The model only takes a flux as part of an `Indices`, so no forecast or plan is made from one
// that's lower than the sun ever gives, or that marks a day with no reading.
pub proof fn an_impossible_flux_is_no_reading(indices: Indices, number: Int) {
  claim indices.solar_flux >= 50
  claim indices.solar_flux < 999
  claim SolarFlux.of(number) == if 50 <= number <= 998 { some(number) } else { none }
}

// A search or a plan only takes a frequency as part of a `Band`, so none is made for any other.
pub proof fn the_model_covers_every_band(band: Band, frequency: Megahertz) {
  claim 1400 <= band.frequency.units <= 30_000
  claim BandFrequency.of(frequency)
    == if 1400 <= frequency.units <= 30_000 { some(frequency) } else { none }
}
