// What it means that places are the ones that were named. This is for proofs, and never runs.
part of atlas

pub spec fn are_named(places: [Place], regions: [Region], names: [PlaceName]) -> Bool {
  places.size == names.size and every i, place in places {
    regions.has(place.region())
      and place.region().name == names[i].region
      and tzdata.load(names[i].zone) is some(loaded)
      and identical(place.zone(), loaded)
  }
}
