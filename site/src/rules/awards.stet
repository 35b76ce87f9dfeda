// The three stars that a dive can earn, and the most that each site has given.
import json { Json }
import ./recording { Recording }

pub table Award | label: Str {
  finished      | "Brought every photograph back"
  thrifty       | "Came back with half the tank"
  untouched     | "Came back without a touch"
}

pub fn Award.is_earned(self, recording: Recording) -> Bool {
  dive = recording.dive
  if dive.ending != :completed or recording.is_practice() { return false }
  match self {
    :finished => true
    :thrifty => dive.air.tank * 2 >= dive.air.total
    :untouched => dive.log.touches.is_empty()
  }
}

pub type Stars = Int where 0 <= it <= 3

pub data Records { stars_by_site: Map<Text, Stars> = Map() }
pub Records is Json

pub fn Records.stars_at(self, site: Str) -> Stars { @stars_by_site.get(site) else 0 }

pub fn Records.note(edit self, recording: Recording) {
  spec dive = recording.dive

  // Practice changes nothing at all.
  claim if recording.takeover is not none { identical(self, old self) }

  // No dive ever costs the player a star.
  claim every site, stars in old @stars_by_site { @stars_at(site) >= stars }

  // Only a finished dive earns any, at its own site, and one with a touch never earns all three.
  claim every site, stars in @stars_by_site {
    if stars != (old self).stars_at(site) {
      site == dive.site.name
        and dive.ending == :completed
        and (stars < 3 or dive.log.touches.is_empty())
    }
  }

  // A real dive that's finished does get its stars: one, another for half the tank, and another for
  // no touch.
  spec extras = [dive.air.tank >= dive.site.tank - dive.air.tank, dive.log.touches.size == 0]
  spec best = (old @stars_by_site).get(dive.site.name) else 0
  claim if dive.ending == :completed and recording.takeover is none {
    @stars_by_site.get(dive.site.name) == max(best, 1 + extras.count(is_earned => is_earned))
  }

  stars = Award.all.count(award => award.is_earned(recording))
  name = recording.dive.site.name
  if stars > @stars_at(name) { @stars_by_site[name] = stars }
}
