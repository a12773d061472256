// Why water.stet's claims about damage hold.
part of water

proof fn hour_does_no_good(earlier: Water, later: Water, escaping: Int, age: Int) {
  require later.is_hour_after(earlier, escaping), escaping >= 0, age >= later.age

  claim later.damage_at(age) >= earlier.damage_at(age)
  claim escaping > 0 or later.damage_at(age) == earlier.damage_at(age)

  house = later.house
  quiet = seepage.after_quiet_hour(house, earlier.levels())
  prove every id in 0..house.spots.size { 0 <= quiet[id] <= later.levels()[id] } by {
    seepage.more_water_runs_deeper(house, earlier.levels(), earlier.levels(), id)
  }

  prove escaping > 0 or quiet == later.levels()
  prove every id in 0..house.spots.size {
    later.exposure_at(age, id) >= earlier.exposure_at(age, id)
      and (escaping > 0 or later.exposure_at(age, id) == earlier.exposure_at(age, id))
  } by {
    seepage.more_water_soaks_longer(house, quiet, later.levels(), id, age - later.age)
  }
}

proof fn dry_water_is_done(water: Water, age: Int) {
  require water.patches.sum(patch => patch.held) == 0

  claim water.damage_at(age) == range_list(0, water.patches.size).sum(
    at => (water.patches.get(at)?.exposure else 0) * (water.house.spots.get(at)?.part.decay else 0)
  )

  prove every id in 0..water.patches.size {
    water.exposure_at(age, id) == water.patches[id].exposure
  } by {
    seepage.dry_house_stays_dry(water.house, water.levels(), id, age - water.age)
  }
}
