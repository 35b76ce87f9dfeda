// Works out what there is to hear, by comparing a dive with how it was a moment before.
import ./dive { Dive }
import ./gas

pub type Cue = shutter | smash | thud | creak

fn times_heard(dive: Dive, cue: Cue) -> Int {
  match cue {
    :shutter => dive.photo_count()
    :smash => dive.log.touches.count(touch => touch.thing is :fragile(_))
    :thud => dive.log.touches.count(touch => touch.thing is :solid(_) | :lid(_))
    :creak => dive.air.pockets.count(pocket => pocket.swing() > 0)
  }
}

pub type Snapshot { counts: List<Int>, lungs: Int }

pub fn Snapshot.new(dive: Dive) -> Snapshot {
  Snapshot { counts: Cue.all.map(cue => times_heard(dive, cue)), lungs: dive.air.lungs }
}

pub fn Snapshot.cues_until(self, dive: Dive) -> List<Cue> {
  Cue.all.filter(cue => times_heard(dive, cue) > @counts[Int(cue)])
}

// The liters that she has breathed in since, which are negative if she has breathed out.
pub fn Snapshot.breath_until(self, dive: Dive) -> F64 {
  dive.lung_volume() - gas.liters(@lungs, dive.depth())
}
