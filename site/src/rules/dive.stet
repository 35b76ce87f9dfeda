// One dive, from the first breath to its end.
import ./air { Air, fits_the_wreck, obeys_leak_rule }
import ./breath
import ./dive_log { DiveLog, Thing, Touch, keeps_touches, mentions }
import ./dive_site { Site }
import ./dive_specs {
  has_cleared, has_logged_contacts, has_opened, hatches_only_rise, is_all_there_is, is_barred,
  is_happening, keeps_off_lids,
}
import ./diver { Controls, Diver, is_in_contact, reaches_into }
import ./gas
import ./geometry { Point, Rect }
import ./outlines { is_brushing }
import ./photo { Photo, is_in_ring }
import ./pocket { Pocket, full_swing, has_lift, obeys_hatch_rule, upright_swing }
import ./silt { Silt, blinding_murk }

// No step is longer than this many milliseconds, so nothing jumps through a wall.
pub const longest_step = 20

// Her back breaks the surface at this depth.
const surfacing_depth = 0.3

// She has to get this far from a thing before touching it again is a new touch.
const parting_gap = 0.3

// Her sight dims and clears over about this many seconds, so it doesn't flicker with each kick.
const dimming_time = 0.6

// No room of the wreck is taller than this many meters.
const room_height = 4.7

pub type Ending = completed | surfaced | out_of_air

pub type Dive {
  pub readonly site: Site,
  pub readonly air: Air,
  pub readonly diver: Diver,
  pub readonly photos: List<Photo>,
  pub readonly log: DiveLog,
  pub readonly silt: Silt = Silt {},
  pub readonly murk: F64 = 0.0,
  pub readonly elapsed_ms: Int = 0,
  pub readonly ending: Ending? = none,
}
  claim @air.total == @site.tank
  claim every pocket in @air.pockets { fits_the_wreck(pocket, @site.solids) }
  claim every method { identical(@site, old @site) }
  // Air never goes back into the tank or comes back from the sky, and her vest stays sealed.
  claim every method {
    @air.tank <= old @air.tank and @air.sky >= old @air.sky and @air.vest == old @air.vest
  }
  // A hatch never shuts again, and it takes time to open.
  claim every method {
    hatches_only_rise(old @air, @air, @elapsed_ms - old @elapsed_ms)
  }
  // Only hatches leak, and never faster than 0.2 liters a second.
  claim every method {
    obeys_leak_rule(old @air, @air, @elapsed_ms - old @elapsed_ms)
  }
  // She never gets into a solid, unless it's a hatch that has swung out of her way.
  claim every method {
    every index, solid in @site.solids {
      if reaches_into(@diver.at, solid.rect) {
        has_cleared(@air, index) or reaches_into(old @diver.at, solid.rect)
      }
    }
  }
  // Nor does she get into a lid that was lying open.
  claim every method {
    keeps_off_lids(@site.solids, old @air, old @diver.at, @diver.at)
  }
  // Whenever she has moved, all that she's touching is in the log, and it stays there.
  claim every pub method { identical(@diver, old @diver) or has_logged_contacts(self) }
  claim every method { keeps_touches(old @log.touches, @log.touches) }

pub fn Dive.new(site: Site) -> Dive {
  claim every pocket in result.air.pockets { pocket.swing() == 0 }
  claim identical(result.site, site) and identical(result.diver.at, site.start)
  claim result.log.touches.is_empty()

  var air = Air(site.tank, site.solids)
  breath.trim(edit air, site.start.y)
  Dive {
    site,
    air,
    log: DiveLog(site.start.y),
    diver: Diver { at: site.start },
    photos: site.sights.map(sight => Photo { sight }),
  }
}

pub fn Dive.depth(self) -> F64 { @diver.at.y }
pub fn Dive.lift(self) -> F64 { breath.lift(@air, @depth()) }
pub fn Dive.lung_volume(self) -> F64 { gas.liters(@air.lungs, @depth()) }
pub fn Dive.is_blinded(self) -> Bool { @murk > blinding_murk }
pub fn Dive.photo_count(self) -> Int { @photos.count(photo => photo.is_taken()) }
pub fn Dive.has_every_photo(self) -> Bool { @photos.all(photo => photo.is_taken()) }

pub fn Dive.next_photo(self) -> Photo? { @photos.first_where(photo => not photo.is_taken()) }
pub fn Dive.next_ring(self) -> Point { @next_photo()?.sight.ring else @site.finish }

pub fn Dive.label_of(self, thing: Thing) -> Text {
  match thing {
    :solid(index) | :lid(index) => @site.solids[index].part.label
    :fragile(index) => @site.fragiles[index].kind.label
  }
}

// The shut hatch that her bubbles are rising to, if it's near enough for her to see.
pub fn Dive.hatch_overhead(self) -> Pocket? {
  mouth = @diver.mouth()
  overhead = @air.pockets.filter(pocket => pocket.catches(mouth, mouth.y - room_height))
  nearest = try overhead.max_by(pocket => pocket.depth())
  if nearest.hatch is none { none } else { nearest }
}

pub fn Dive.advance(edit self, controls: Controls, ms: Int) {
  claim old @elapsed_ms <= @elapsed_ms <= old @elapsed_ms + max(ms, 0)
  claim if @ending is none { @elapsed_ms == old @elapsed_ms + max(ms, 0) }
  claim if old @ending is not none { identical(self, old self) }

  // A hatch that moves in a frame has enough air at its start or at its end. Only in a call as long
  // as a whole swing could that air both come and go.
  claim every i, before in old @air.pockets {
    if ms < full_swing and not identical(@air.pockets[i].hatch, before.hatch) {
      has_lift(before) or has_lift(@air.pockets[i])
    }
  }

  for done in 0..ms by longest_step {
    invariant hatches_only_rise(old @air, @air, @elapsed_ms - old @elapsed_ms)
    invariant if @ending is none { @elapsed_ms == old @elapsed_ms + min(done, max(ms, 0)) }

    if @ending is none { @step(controls, min(ms - done, longest_step)) }
  }
}

// This is for a trial that nobody sees. It changes nothing for her, and makes later steps far
// quicker.
pub fn Dive.hurry_free_bubbles(edit self) { @air.hurry_free_bubbles() }

fn Dive.step(edit self, controls: Controls, ms: Size) {
  claim every i, before in old @air.pockets { obeys_hatch_rule(before, @air.pockets[i]) }
  claim every i, before in old @air.pockets {
    if has_lift(before) and not before.is_open() { @air.pockets[i].swing() == before.swing() + ms }
  }

  // A lid stops her from the step in which it comes to rest, and nothing that isn't there does.
  claim keeps_off_lids(@site.solids, @air, old @diver.at, @diver.at)
  claim every goal in @diver.blocked_moves { is_barred(@site, @air, old @diver.at, goal) }

  // The log misses no touch, and makes none up.
  claim has_logged_contacts(self)
  claim every i in old @log.touches.size..@log.touches.size { is_happening(self, @log.touches[i]) }

  seconds = F64(ms) / 1000.0
  @elapsed_ms += ms
  @air.drift(ms)
  breath.breathe(edit @air, controls.is_inhaling, @diver.mouth(), seconds)
  if controls.kick is some(side) and @diver.begin_kick(side) {
    @silt.stir(@diver.fins(), side.sign, @silted_floors())
  }

  things = @things()
  @diver.swim(@lift(), @obstacles(things), seconds)
  @silt.settle(seconds)
  @murk += (@silt.murk_at(@diver.at) - @murk) * seconds / dimming_time
  @take_photos(ms)
  @write_log(controls, things)
  @ending = @find_ending()
}

// Only a hatch ever leaves its place. Its lid is out of her way from when it stands upright until
// it comes to rest.
type Stance = in_place | swung_clear | lying_open

fn Dive.stance_of(self, solid: Int) -> Stance {
  claim (result != :in_place) == has_cleared(@air, solid)
  claim (result == :lying_open) == has_opened(@air, solid)

  if @site.solids[solid].part is not :hatch(_) { return :in_place }
  var swing = 0
  for pocket in @air.pockets {
    if pocket.ceiling.solid == solid { swing = max(swing, pocket.swing()) }
  }

  if swing >= full_swing {
    :lying_open
  } else if swing >= upright_swing {
    :swung_clear
  } else {
    :in_place
  }
}

// All of the wreck that's in her way. These are what stop her, and what the log names for a bump.
fn Dive.things(self) -> List<(Thing, Rect)> {
  claim is_all_there_is(self, result)

  var things = List<(Thing, Rect)>()
  for index, solid in @site.solids {
    match @stance_of(index) {
      :in_place => things.push((:solid(index), solid.rect))
      :swung_clear => continue
      :lying_open => things.push((:lid(index), solid.open_lid()))
    }
  }

  things
}

// A hatchway has its silt until the lid is fully open, and none lies on an open lid.
fn Dive.silted_floors(self) -> List<Rect> {
  var floors = List<Rect>()
  for index, solid in @site.solids {
    if @stance_of(index) != :lying_open { floors.push(solid.rect) }
  }

  floors
}

// The site's two ends stop her too, though there's nothing there to touch. A lid that came to rest
// on her doesn't, until she's out of it.
fn Dive.obstacles(self, things: [(Thing, Rect)]) -> List<Rect> {
  proved require is_all_there_is(self, things)
  claim every index, solid in @site.solids {
    has_cleared(@air, index) or any rect in result { identical(rect, solid.rect) }
  }

  claim every index, solid in @site.solids {
    if has_opened(@air, index) and not reaches_into(@diver.at, solid.open_lid()) {
      any rect in result { identical(rect, solid.open_lid()) }
    }
  }

  claim every rect in result {
    every goal: Point {
      if reaches_into(goal, rect) { is_barred(@site, @air, @diver.at, goal) }
    }
  }

  var obstacles: List<Rect> = [edge_at(0.0), edge_at(@site.width)]
  for done, (thing, rect) in things {
    invariant every listed in things[..done] {
      (listed.0 is :lid(_) and reaches_into(@diver.at, listed.1))
        or any kept in obstacles { identical(kept, listed.1) }
    }

    invariant every kept in obstacles {
      every goal: Point {
        if reaches_into(goal, kept) { is_barred(@site, @air, @diver.at, goal) }
      }
    }

    is_resting_on_her = thing is :lid(_) and @diver.body().overlaps(rect)
    if not is_resting_on_her { obstacles.push(rect) }
  }

  obstacles
}

fn edge_at(x: F64) -> Rect { Rect { left: x, right: x, top: 0.0, bottom: F64.infinity() } }

fn Dive.take_photos(edit self, ms: Int) {
  is_clear = not @is_blinded()
  for edit photo in @photos {
    is_aiming = not photo.is_taken() and is_in_ring(@diver.at, photo.sight.ring)
    if is_aiming { @diver.turn_toward(photo.sight.at) }
    photo.expose(is_aiming and is_clear, ms, @elapsed_ms)
  }
}

fn Dive.write_log(edit self, controls: Controls, things: [(Thing, Rect)]) {
  proved require is_all_there_is(self, things)
  claim has_logged_contacts(self)
  claim every i in old @log.touches.size..@log.touches.size { is_happening(self, @log.touches[i]) }

  @log.note_depth(@elapsed_ms, @depth())
  @log.note_breath(@elapsed_ms, controls.is_inhaling)
  body = @diver.body()
  for done, (thing, rect) in things {
    invariant every listed in things[..done] {
      if is_in_contact(@diver, listed.1) { mentions(@log.touches, listed.0) }
    }

    if @diver.is_touching(rect) {
      @log.note_touch(Touch { ms: @elapsed_ms, at: @diver.at, thing })
    } else if not body.grown(parting_gap).overlaps(rect) {
      @log.note_clear_of(thing)
    }
  }

  for index, fragile in @site.fragiles {
    invariant every i in 0..index {
      if is_brushing(@diver, @site.fragiles[i]) { mentions(@log.touches, :fragile(i)) }
    }

    if @log.first_touch(:fragile(index)) is none and is_brushing(@diver, fragile) {
      @log.note_touch(Touch { ms: @elapsed_ms, at: @diver.at, thing: :fragile(index) })
    }
  }
}

fn Dive.find_ending(self) -> Ending? {
  if @has_every_photo() and is_in_ring(@diver.at, @site.finish) { return :completed }
  if @depth() <= surfacing_depth { return :surfaced }
  if @air.tank == 0 { return :out_of_air }
  none
}
