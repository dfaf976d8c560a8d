// Runs the real main on a simulated machine. The tests that do so are in runs/, with a file for
// each subject. Their helpers are in runs/plant.tests and runs/commands.tests.
import system { Disk }
import unix { FileInfo }
import server/scenarios { read_file, write_file }
import ./machine { Drives }

with scenarios

// Every test runs in this. The logger is running, a spare drive is at usb, and the disk has no free
// space. The folder plant has files of the given sizes, and a plan that protects readings.
pub fn with_plant(rungs: Str, files: [(Str, Int)], drives: Drives = Drives {}, scene: fn()) {
  scenarios.run(() => main_on(drives), autostart: false, () => {
    write_file("plant/relief.plan", "logger oxylog\nprotect readings\n{rungs}")
    write_file("plant/readings/today.tmp", reading)
    for (name, bytes) in files { write_file("plant/{name}", "x".repeat(bytes)) }
    machine.set_up(drives)

    scene()
    expect read_file("plant/readings/today.tmp") == reading
  })
}

fn main_on(drives: Drives) -> u8 {
  if drives.has_one_pool { return main() }

  options = cli.read<Options>("relief") catch _ { panic("the test's command is wrong") }
  limited = Drives {
    ..drives,
    floor: if options.restore { plan.parse_size(options.need) } else { none },
  }

  with Disk = limited, FileInfo = limited { main() }
}

const reading = "93.1% oxygen\n"
