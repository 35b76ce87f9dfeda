// The player's own dive, real or practice, and the search for its last chance.
import ./rules/cues { Snapshot }
import ./rules/held { Control }
import ./rules/last_chance { Search }
import ./rules/recording { FrameTime, Recording }
import ./sites/sites
import ./sound

pub var recording = Recording(sites.all[0])

// There's none until the dive has ended.
var search: Search? = none

live is_searching = @search is some(search) and not search.is_over()
pub live last_chance = @search?.found

pub fn switch_to(take next: Recording) {
  @recording = next
  @search = none
}

pub fn advance(held: List<Control>, ms: FrameTime, show_time: F64) {
  before = Snapshot(@recording.dive)
  @recording.advance(held, ms, show_time)
  sound.play_breath(before.breath_until(@recording.dive), ms)
  for cue in before.cues_until(@recording.dive) { sound.play(cue) }
}

pub fn begin_search() {
  @search = Search(@recording)
  go_on_searching()
}

pub fn go_on_searching() {
  if @is_searching and edit @search is some(search) { search.take_turn(@recording) }
}
