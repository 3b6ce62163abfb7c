// The film that a player has shot of a scene.
import ./scene { Scene }
import ./town { Town }
import ./traffic { Roll }
import ./wheel { Gap }

pub data Frame { gap: Gap, roll: Roll }

pub type Film { pub readonly scene: Scene, pub readonly frames: List<Frame> }
  claim @frames.size <= @scene.par + 1
  // Each frame takes up where the one before it left off, and follows its own gap.
  claim every i in 0..@frames.size {
    before = if i == 0 { @scene.opening } else { @frames[i - 1].roll.end() }
    @scene.is_filmed(before, @frames[i].gap, @frames[i].roll)
  }
  // No frame is shot once the wagons are parked.
  claim every frame in @frames { not @scene.is_parked(frame.roll.start()) }

pub fn Film.new(take scene: Scene) -> Film { Film { scene, frames: [] } }

// Where the wagons are now.
pub fn Film.town(self) -> read Town {
  claim if @frames.last() is some(frame) {
    frame.roll.beats.last() == result
  } else {
    result == @scene.opening
  }

  if @frames.is_empty() { @scene.opening } else { @frames[@frames.size - 1].roll.end() }
}

pub fn Film.frames_left(self) -> Int { @scene.frames() - @frames.size }

pub fn Film.is_finished(self) -> Bool {
  claim result == @scene.is_parked(@town())

  @town().places() == @scene.marked_places()
}

pub fn Film.is_at_par(self) -> Bool { @is_finished() and @frames.size == @scene.par }

pub fn Film.can_shoot(self) -> Bool {
  claim result == (@frames.size <= @scene.par and not @scene.is_parked(@town()))

  @frames_left() > 0 and not @is_finished()
}

pub fn Film.preview(self, gap: Gap) -> Roll {
  claim @scene.is_filmed(@town(), gap, result)

  @scene.roll(@town(), gap)
}

// Returns false if the film has run out, or the scene is finished.
pub fn Film.shoot(edit self, gap: Gap) -> Bool {
  claim result == (old @frames.size <= @scene.par and not old @is_finished())
  claim @scene == old @scene
  claim if result { @town() == (old @preview(gap)).end() } else { identical(self, old self) }
  claim if result {
    @frames.size == old @frames.size + 1 and @frames[..@frames.size - 1] == old @frames
  }

  claim if result { @frames[@frames.size - 1].gap == gap }

  if not @can_shoot() { return false }
  @frames.push(Frame { gap, roll: @preview(gap) })
  true
}

// Throws away every frame but the first `kept`.
pub fn Film.cut_to(edit self, kept: Size) {
  claim @scene == old @scene and @frames == (old @frames)[..min(kept, old @frames.size)]

  @frames.truncate(kept)
}

// A film's wagons and gaps are all that it takes to show the same film again, whatever its title.
pub proof fn gaps_settle_a_film(one: Film, other: Film, frame: Int) {
  require one.scene.wagons == other.scene.wagons and one.scene.opening == other.scene.opening
  require 0 <= frame < min(one.frames.size, other.frames.size)
  require every i in 0..=frame { one.frames[i].gap == other.frames[i].gap }
  claim one.frames[frame].roll.end() == other.frames[frame].roll.end()

  if frame > 0 { gaps_settle_a_film(one, other, frame - 1) }
  traffic.ending_is_settled(one.frames[frame].roll, other.frames[frame].roll)
}
