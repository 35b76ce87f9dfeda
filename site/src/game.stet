// The dive that's on the screen, and who is steering it.
import ./rules/dive { Dive }
import ./rules/guide { Guide }
import ./sites/sites

pub var dive = Dive(sites.all[0])
var guide = Guide()

pub fn tick(ms: Int) { @guide.lead(edit @dive, ms) }
