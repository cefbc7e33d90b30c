// The picture that's open, and the master that follows from it.
import ../drawing/drawing
import ../rules/master
import ../samples/great_wave

pub var picture = great_wave.paint()

// The plan has none of the picture's words, so typing doesn't make the master again.
live plan = @picture.plan()
pub live made = master.make(@plan)
pub live master_page = drawing.of_master(@made, @plan.readers)
