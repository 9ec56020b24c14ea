// Scenes run the real main on a simulated network, disk and clock.
import server/scenarios

// Starts the server and runs a scene. `stet eval` only finds this if the scene is its one
// parameter.
pub fn play(scene: fn()) { play_on_saved_data([], scene) }

// `folder` is one that an earlier release saved its data in, as `embed` gives it.
pub fn play_on_saved_data(folder: [(Str, [u8])], scene: fn()) {
  paths: List<Text> = folder.map(file => "data/{file.0}")
  files = List.filled_by(folder.size, i => (paths[i][..], folder[i].1))
  scenarios.run(main, settings: settings_for_scenes().map(it => it[..]), files: files, scene)
}

// Each request gets only this many bytes, so that a small club shows what a large one would.
pub fn play_with_memory(memory: Int, scene: fn()) {
  scenarios.run(
    () => {
      serve(http.Config { ..routes.config(), memory })
      0
    },
    settings: settings_for_scenes().map(it => it[..]),
    scene,
  )
}

fn settings_for_scenes() -> List<Text> {
  [
    "ADMIN_EMAIL=measurer@example.com",
    "ADMIN_PASSWORD=a-password",
    "SMTP={scenarios.mail_relay_address("smtp")}",
    "MAIL_FROM=app@example.com",
    "SITE_URL=https://app.example",
  ]
}
