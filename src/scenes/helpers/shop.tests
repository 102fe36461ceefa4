// Runs the real main on a simulated network, disk and clock, and looks into its folder.
import file_details
import io
import unix
import server/scenarios { checkpoint, read_file, send_sigterm, set_disk_fault }
import /src/main

// With this many open files, the server has three places.
pub const files_for_three = 40

pub fn options(revisions: Bool = false, folder: Str = "proofs") -> List<Text> {
  var words: List<Text> = ["--listen", "127.0.0.1:8090", "--folder", folder]
  if revisions { words.push("--revisions") }
  words
}

pub fn with_server(
  revisions: Bool = false,
  folder: Str = "proofs",
  open_files: Size? = none,
  scene: fn(),
) {
  words = options(revisions, folder)
  settings = words.map(word => word[..])

  // Only main itself starts afresh at a restart, so it isn't wrapped unless it has to be.
  limit = open_files else return scenarios.run(main.main, settings: settings, scene)
  scenarios.run(() => {
    _ = ProcessControl.set_resource_limit(:files, limit, limit)
    main.main()
  }, settings: settings, scene)
}

// For a scene that starts the server by a command of its own.
pub fn without_server(scene: fn()) { scenarios.run(main.main, autostart: false, scene) }

// Sends SIGTERM, and returns whether the server exits with 0 in under a second.
pub fn stops_at_once() -> Bool {
  since = checkpoint()
  send_sigterm()
  since.exit_codes() == [0] and checkpoint().at - since.at < 1000
}

// Whether another server that's started on this folder gives way to the running one.
pub fn keeps_out_second_server(folder: Str = "proofs") -> Bool {
  second = scenarios.start_command("--listen 127.0.0.1:8099 --folder {folder}")
  second.wait_for_exit(1s) == 1 and second.stderr().contains("another server is using")
}

pub fn draft_count() -> Int { io.list_names("proofs/.incoming").size }

// Whether the folder has just these files, with these contents, and no draft.
pub fn folder_holds(files: [(Text, Text)]) -> Bool {
  io.list_names("proofs").size == files.size + 1
    and files.all(((name, contents)) => read_file("proofs/{name}") == contents)
    and draft_count() == 0
}

pub fn mode_of(path: Path) -> Int? { file_details.metadata(path, follow: false)?.mode }

// A call on the file doesn't return meanwhile, as when another program has a lease on it.
pub fn hold_up(name: Str) { set_disk_fault(:stalled("proofs/{name}")) }

// The name of this revision of door.svg.
pub fn door(number: Int) -> Text {
  if number == 1 { "door.svg" } else { "door-rev{number}.svg" }
}
