// relief FOLDER
import cli
import io
import system
import ./plan

// Checks the plan in FOLDER/relief.plan.
data Options { folder: cli.File }

Options is cli.Cli { folder as "FOLDER" }

fn refuse(message: Str) -> u8 { io.report(2, "relief: {system.unquoted_line(message)}") }

fn main() -> u8 {
  options = cli.read<Options>("relief") catch e { return cli.report(e) }
  text = io.Folder.open_to_read(options.folder.path()).read_text(plan.file_name) catch e {
    return refuse(e.unquoted())
  }

  _ = plan.parse(text) catch e { return refuse("{plan.file_name}: {e}") }
  0
}
