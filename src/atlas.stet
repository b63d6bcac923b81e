// Looks up the regions and zones that a customer's places name.
import tzdata
import ./closures { IndexedRegion }
import ./mistakes { InvalidRequest, are_known, has_unknown, is_known_zone }
import ./place { Place }
import ./region { Region }
import ./request { PlaceName, PlaceNames }
import ./timetable { Places }
import ./zones { NamedZone }

part promises/atlas

// Records often say EST, MST or GMT for a place that changes its clocks, but those zones never do.
// Factory is no place at all.
const misleading_zones: [Str; 4] = ["EST", "MST", "GMT", "Factory"]

// One copy of each region and zone, which all the places that name it share.
pub type Atlas {
  pub readonly listed: ProofOnly<List<Region>>,
  regions: Map<Text, Frozen<IndexedRegion>>,
  zones: Map<Text, Frozen<NamedZone>> = Map(),
}
  claim every name, known in @regions { known.region.name == name and @listed.has(known.region) }
  claim every region in @listed { @regions.has(region.name) }
  claim every name, known in @zones { known.name == name }

pub fn Atlas.new(listed: [Region]) -> Atlas {
  claim result.listed == listed

  var regions = Map<Text, Frozen<IndexedRegion>>()
  for region in listed { regions[region.name] = Frozen.of(IndexedRegion.new(region)) }
  Atlas { listed: proof_only(listed), regions }
}

pub fn Atlas.look_up(edit self, names: PlaceNames) -> Places {
  claim @listed == old @listed
  claim succeeds == are_known(@listed, names)
  claim if succeeds { are_named(result, @listed, names) }
  claim if fails mistake { has_unknown(@listed, names, mistake) }

  names.map(name => Place {
    indexed: @regions.get(name.region) else fail InvalidRequest.unknown_region(name.region),
    named: @zone_named(name.zone) else fail InvalidRequest.unknown_zone(name.zone),
  })
}

fn Atlas.zone_named(edit self, name: Str) -> Frozen<NamedZone>? {
  claim @listed == old @listed
  claim (result is not none) == is_known_zone(name)
  claim if result is some(found) { found.name == name }

  if misleading_zones.has(name) { return none }
  if @zones.get(name) is some(known) { return known }
  loaded = Frozen.of(try NamedZone.load(name))
  @zones[name] = loaded
  loaded
}
