// Runs on drawn folders and plans, compared with the model in ../model.tests.
import file_details
import io
import system
import server/scenarios { main_host, power_loss, read_file, run_command, write_file }
import ../machine { Drives, add_holed_file, fill_disk, on_machine, released }
import ../main { with_plant }
import ../model { Scene }
import ./commands { entry_of, gains_in, last_line, run_restore, unsaved_note }
import ./plant { give_room, listed, listed_copy, start_keeping_record }

with scenarios

// This holds a line for every drawn file, and is too little for one more of them.
const room_for_list = model.block - 1

fn with_scene(scene: Scene, check: fn()) { with_scene_on(Drives {}, scene, check) }

fn with_scene_on(drives: Drives, scene: Scene, check: fn()) {
  spare_size = (scene.spare else 0) * model.block + room_for_list
  with_plant(scene.plan(), [], Drives { ..drives, spare_size }, () => {
    for number, file in scene.files() {
      add_holed_file(file.path(), file.hole(), file.written())
      on_machine(() => arrange(file, scene.state(file), number))
    }

    for path in scene.inner_plans() { write_file(path, model.inner_plan) }
    fill_disk()
    check()
  })
}

fn arrange(file: model.File, state: model.State, number: Int) {
  place = system.any_path("/here/plant/{file.path()}")
  modified = system.FileTime.from_seconds(file.day * 86_400)
  file_details.set_metadata(io.open_to_write(place), modified: modified)
  match state {
    :plain | :beside_plan => {}
    :held => file_details.make_symlink(place, "/proc/7/fd/{number}")
    :linked => file_details.make_hard_link(place, "./link-{number}")
    :shortcut => file_details.make_symlink(place, "plant/readings/link-{number}")
    :aliased => file_details.make_symlink(place, "plant/link-{number}")
  }
}

fn expect_files(run: model.Run) {
  for path, contents in run.files { expect read_file(path) == contents }

  others = main_host().edit_disk(machine => machine.files.keys()).filter(path => {
    (path.starts_with("plant/") or path.starts_with("usb/")) and not run.files.has(path)
  })

  list: List<Text> = if run.moved().is_empty() { [] } else { ["usb/relief.list"] }
  expect others.sorted() == ["plant/readings/today.tmp", "plant/relief.plan"] + list
  expect listed().map(line => line.path) == run.moved()
}

// The next run goes by the files' ages.
fn expect_same_ages(scene: Scene) {
  on_machine(() => {
    for file in scene.files() {
      stat = io.Folder.open_to_read("plant").stat(file.path()) else continue
      expect stat.modified.seconds == file.day * 86_400
    }
  })
}

test "a drawn plan is refused just when a protect line lacks a match" (scene: Scene, is_dry: Bool) {
  with_scene(scene, () => {
    result = run_command("{scene.command()}{if is_dry { " --dry-run" } else { "" }}")
    expect (result.exit_code == 2) == scene.is_refused()
    if scene.is_refused() {
      expect result.stdout.is_empty()
      expect_files(scene.untouched())
    }
  })
}

test "a drawn run says that there's enough space just when it has the bytes and an inode" (
  drawn: Scene,
  is_dry: Bool,
) {
  scene = drawn.mended()
  in_use = scene.untouched().files.size + 2  // The plan and a reading take one each.
  inodes = each(0, in_use, in_use + 1)
  with_scene_on(Drives { inodes }, scene, () => {
    result = run_command("{scene.command()}{if is_dry { " --dry-run" } else { "" }}")
    outcome = scene.outcome()
    expect_files(if is_dry { scene.untouched() } else { outcome })

    has_bytes = outcome.free >= scene.need
    has_inode = inodes != in_use or outcome.steps.any(step => not step.starts_with("shorten"))
    expect result.stdout.contains("enough space") == (has_bytes and has_inode)
    expect result.exit_code == if has_bytes and has_inode { 0 } else { 1 }
    expect last_line(result).contains("no more files") == (has_bytes and not has_inode)
  })
}

test "a drawn run under keep-record ends as it would without, and has its entry" (
  drawn: Scene,
  has_earlier: Bool,
) {
  // With two lines, an entry takes one block, and is reckoned at one.
  scene = Scene { ..drawn.mended(), rungs: copy drawn.rungs[..2] }
  with_scene(scene, () => {
    start_keeping_record()
    earlier = if has_earlier { "x".repeat(model.block - 1) + "\n" } else { "" }
    if has_earlier { write_file("plant/relief.log", earlier) }
    fill_disk()

    began = Clock.now()
    result = run_command(scene.command())
    var outcome = scene.recorded_outcome(entry: 1)
    is_met = scene.outcome().free >= scene.need
    expect result.exit_code == if is_met { 0 } else { 1 }
    if is_met { expect released() >= scene.need * model.block }

    is_given_up = not outcome.steps.is_empty() and outcome.free == scene.need
    expect result.stderr.starts_with(unsaved_note) == is_given_up
    entry = if outcome.steps.is_empty() or is_given_up {
      ""
    } else {
      entry_of(began, result.stdout)
    }

    if has_earlier or not entry.is_empty() { outcome.files["plant/relief.log"] = earlier + entry }
    power_loss()
    expect_files(outcome)
  })
}

test "a run on a drawn folder and plan does what the model and its own forecast say" (
  drawn: Scene,
) {
  scene = drawn.mended()
  with_scene(scene, () => {
    forecast = run_command("{scene.command()} --dry-run")
    foretold = gains_in(forecast, "would gain")
    expect foretold.map(((step, _)) => step) == scene.forecast().steps
    expect_files(scene.untouched())

    result = run_command(scene.command())
    outcome = scene.outcome()
    expect result.exit_code == if outcome.free >= scene.need { 0 } else { 1 }
    expect result.exit_code == forecast.exit_code and result.stderr.is_empty()
    expect gains_in(result, "gained") == if outcome.steps.is_empty() { [] } else { foretold }
    expect released() == outcome.free * model.block
    expect_same_ages(scene)

    power_loss()
    expect_files(outcome)
    expect run_command("plant --need 0").exit_code == 0  // The plan is still accepted.
  })
}

test "whatever fails in a drawn run, what it may not touch is whole, and the rest is named" (
  drawn: Scene,
) {
  set_time_limit(120s)
  scene = drawn.mended()
  with_scene(scene, () => {
    result = simulate(() => run_command(scene.command()))

    for file in scene.files() {
      path = file.path()
      if read_file("plant/{path}") == file.contents() { continue }

      expect not scene.is_untouchable(file)
      if scene.is_protected(file) { expect listed_copy(path) == file.contents() }
      expect "{result.stdout}{result.stderr}".lines().any(line => {
        line.words().list() is ["delete" | "move" | "archive" | "shorten", named, ..]
          and named == path
      })
    }
  })
}

test "however much root has overdrawn, a drawn run loses no more than the model does" (
  drawn: Scene,
  overdrawn: model.Amount,
) {
  scene = drawn.mended()
  with_scene_on(Drives { overdrawn: overdrawn * model.block }, scene, () => {
    result = run_command(scene.command())
    outcome = scene.outcome(overdrawn)
    expect_files(outcome)
    expect result.exit_code == if max(outcome.free - overdrawn, 0) >= scene.need { 0 } else { 1 }
    expect last_line(result).contains("root's reserve")
      == (0 < scene.need <= outcome.free <= overdrawn)
  })
}

test "after a drawn run, a restore brings back the newest files that fit, as the model does" (
  drawn: Scene,
  room: model.Amount,
) {
  scene = Scene { ..drawn.mended(), spare: 16, anyway: true }
  with_scene(scene, () => {
    _ = run_command(scene.command())
    give_room((1 + room) * model.block)
    result = run_restore("{model.block}")

    moved = scene.outcome()
    restored = scene.restore(moved, room)
    expect_files(restored)
    expect_same_ages(scene)
    is_all_back = moved.moved().all(path => restored.files.has("plant/{path}"))
    expect result.exit_code
      == if moved.moved().is_empty() { 2 } else if is_all_back { 0 } else { 1 }
  })
}
