import ../helpers/models { can_finish_within, replay }
import ./film { Film }
import ./solver

test "every improvised scene can be finished at par, and in no fewer frames" {
  set_time_limit(120s)
  for seed in 1..=seed_count {
    scene = improvise(seed)
    gaps = solver.solve(Film(scene)) else panic("scene {seed} can't be finished")
    expect gaps.size == scene.par and replay(scene, gaps)?.is_finished() == true

    // The solver chose the marks too, so it isn't trusted to say that there's no shorter film.
    expect not can_finish_within(Film(scene), scene.par - 1)
  }
}
