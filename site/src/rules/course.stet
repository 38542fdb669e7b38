// What every crane knows of the day's flight, whatever it can see.
import ./land { Land, Site }

// `roost` is the middle of tonight's lake. `crest_x` is none if there's no ridge on the way there.
pub data Course { ground: read Land, roost: Site, crest_x: Int? }

pub fn Course.is_crest_ahead(self, x: Int) -> Bool { @crest_x is some(crest_x) and x <= crest_x }
