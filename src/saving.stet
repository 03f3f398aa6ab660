// Saves the film to the file that --out names, or refuses to. The refusals come in this order, and
// so do their functions below. The numbers in brackets are exit codes.
//
// Before the drawing is read:
// 1. The path can't be looked up (3).
// 2. The file is the drawing itself (2).
//
// After the drawing has been accepted, and before the run:
// 3. The path can't be saved to (3).
// 4. The file can't be read (3), or is neither empty nor a GIF (2).
//
// Once the film is ready, the fourth is tried again.
part of main

// A film usually keeps three cores busy, and each one that starts takes time and memory.
const most_cores = 8

type OutRefusal = is_the_drawing | not_a_gif

OutRefusal is Shown {
  fn text(self) -> LogLine {
    match self {
      :is_the_drawing => "--out is the drawing itself"
      :not_a_gif => "--out would replace a file that isn't a GIF"
    }
  }
}

// Returns the file that the film would be saved over, if there's one.
fn find_replaced(options: Options) -> io.Stat? { io.stat((try options.out).path()) }

fn check_is_not_drawing(replaced: io.Stat?, source: cli.FileOrDash) {
  if replaced is some(out) and stat_drawing(source) is some(stat) and stat.is_same_file(out) {
    fail OutRefusal.is_the_drawing
  }
}

// Standard input may be redirected from a file.
fn stat_drawing(source: cli.FileOrDash) -> io.Stat? {
  if source.path() is some(path) { return io.stat(path) }
  if Stdin.stat_file() is :ok(stat) { stat } else { none }
}

// Films a run, and returns the swarm as it ended.
//
// Filming on several cores needs a Writer, which refuses /dev/null as an invalid path, so that's
// given a plain save instead. Any other invalid path, such as a pipe, is refused by that save too.
fn save_film(path: Path, new_camera: fn() -> Camera) -> Swarm {
  save_to_file(path, new_camera) catch io.Error { reason: :invalid, .. } {
    save_to_dev_null(path, new_camera)
  }
}

// One core at a time runs the swarm, while the others paint.
fn save_to_file(path: Path, new_camera: fn() -> Camera) -> Swarm {
  cores.at_most(most_cores)
  var ended: Swarm? = none
  file_changes.save_by_writer(path, (edit file) => {
    between_checks(path, () => {
      (written, camera) = cores.fold_stream(
        new_camera(),
        Camera.next_reel,
        :in_order,
        file.take(),
        reel => reel.paint(),
        (edit writer, take bytes) => writer.add(bytes),
      )

      file = written
      ended = camera.swarm
      file.sync()  // This is slow, so it mustn't come between the last check and the replacing.
    })
  })

  ended else panic("a saved film has an ending")
}

fn save_to_dev_null(path: Path, new_camera: fn() -> Camera) -> Swarm {
  var camera = new_camera()
  io.save_with(path, add => {
    between_checks(path, () => {
      while camera.next_reel() is some(reel) { add(reel.paint()) }
    })
  })

  camera.swarm
}

// A save calls this once it has begun, so that a path that can't be saved to is reported as that.
// The second check is there because a run can take minutes, and the file may have changed.
fn between_checks<E>(path: Path, film: fn() fails E) {
  check_replaceable(path)
  film()
  check_replaceable(path)
}

fn check_replaceable(path: Path) {
  if io.stat(path)?.kind != :file { return }

  var buffer = [u8(0); gif.signature_size]
  size = io.open(path).read_at(0, edit buffer)
  if size > 0 and not gif.has_signature(buffer[..size]) { fail OutRefusal.not_a_gif }
}
