// The pieces of the Marigold, in the order in which they're offered.
import ../rules/dive_site { Site }
import ./cargo_hold
import ./saloon
import ./wheelhouse

pub const all: List<Site> = [wheelhouse.site, saloon.site, cargo_hold.site]
