// The pieces of the Marigold, in the order in which they're offered.
import ../rules/dive_site { Site }
import ./cargo_hold
import ./saloon
import ./wheelhouse
import ./winter_garden

pub const all: List<Site> = [wheelhouse.site, saloon.site, cargo_hold.site, winter_garden.site]

pub fn after(site: Site) -> Site? {
  position = try all.find_where(other => other.name == site.name)
  all.get(position + 1)
}
