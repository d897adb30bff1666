// The tests in this folder run the real main on a simulated machine, and share what's here.
import server/scenarios { CommandResult }
import ../main

// Runs the scene on a machine that has the tool, and these files, each a name and its text.
pub fn with_files(files: [(Str, Str)], scene: fn()) {
  on_disk = files.map(((name, text)) => (name, text.bytes))
  scenarios.run(main.main, autostart: false, files: on_disk, scene)
}

pub fn printed(lines: Str, exit_code: u8 = 0) -> CommandResult {
  CommandResult { exit_code, stdout: "{lines}\n" }
}

pub fn refused(message: Str) -> CommandResult {
  CommandResult { exit_code: 2, stderr: "redirects: {message}\n" }
}

pub const newspaper: Str = embed "../../examples/newspaper.rules"

// The first rule has four long chains, and the last of them is by far the widest.
pub const archive = """
  /old/\{y: 1998..2024}/\{slug} -> /mid/\{y}/\{slug}
  /mid/\{y: 1998..1999}/\{slug} -> /a/\{y}/\{slug}
  /mid/\{y: 2000..2001}/\{slug} -> /b/\{y}/\{slug}
  /mid/\{y: 2002..2003}/\{slug} -> /c/\{y}/\{slug}
  /mid/\{y: 2004..2024}/\{slug} -> /news/\{y}/\{slug}
  /\{s: "a" | "b" | "c" | "news"}/\{y: year}/\{slug} serve
  """
