// Where the lower strip is, and what's moving it.
import ./bench
import ./draft { Pose }
import ./scene { Scene, Shift }

const time_in_pose = 3s

// `start_x` is in the window's pixels.
data Drag { pointer: Int, start_x: F64, start_shift: Shift, shift: Shift }

var resting = Pose.standing
var drag: Drag? = none
pub var is_playing = not Window.matches_media("(prefers-reduced-motion: reduce)")

pub live can_slide = bench.trick is not none
pub live is_dragging = @drag is not none

// A draft that breaks a rule always stands still, whatever the vars above say.
pub live scene = if bench.trick is some(trick) {
  Scene.sliding(trick, @drag?.shift else shift_of(@resting))
} else {
  Scene.standing(bench.draft)
}

live shift = @scene.shift
pub live pose: Pose = if @shift < 0.5 { :standing } else { :slid }

fn shift_of(at_rest: Pose) -> Shift {
  if at_rest == :slid { 1.0 } else { 0.0 }
}

task perform {
  run while @is_playing and @can_slide
  restart on bench.draft

  @resting = :standing
  loop {
    await sleep(time_in_pose)
    @resting = @resting.other()
  }
}

// An elephant that has just been finished starts from her standing pose.
task stand_while_unfinished {
  run while not @can_slide

  (@resting, @drag) = (:standing, none)
}

pub fn play_or_pause() { @is_playing = not @is_playing }

pub fn slide() {
  @is_playing = false
  @resting = @resting.other()
}

pub fn grab(pointer: Int, x: F64) {
  if @can_slide and @drag is none {
    @drag = Drag { pointer, start_x: x, start_shift: @shift, shift: @shift }
  }
}

pub fn pull(pointer: Int, x: F64, pixels_per_place: F64) {
  held = copy (@drag else return)
  if held.pointer != pointer { return }
  moved = (held.start_shift + (x - held.start_x) / pixels_per_place).clamp(0.0, 1.0)
  if moved != held.shift { @is_playing = false }
  @drag = Drag { ..held, shift: moved }
}

// The strip settles in the nearer pose, so that no leg is left out of line.
pub fn let_go(pointer: Int) {
  if @drag?.pointer != pointer { return }
  @resting = @pose
  @drag = none
}
