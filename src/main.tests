// Scenes run the real main on a simulated network, disk and clock.
import server/members
import server/scenarios
import ../share/roles { Role }
import ./people { invited }  // so that stet eval has it
import ./state { State }

// Starts the server and runs a scene.
pub fn play(scene: fn()) { scenarios.run(main, settings: scene_settings(), scene) }

// The same, on rows that an earlier release saved. They go in with the first admin.
pub fn play_with_saved(fill: concurrent fn(edit State), scene: fn()) {
  scenarios.run(() => {
    with saved_state.Store = database.open(state.store_options) {
      members.add_admin_from_env_with(
        "ADMIN_EMAIL",
        "ADMIN_PASSWORD",
        database,
        Role.admin.rank,
        (draft, _) => fill(edit draft.state),
      )
    }

    main()
  }, settings: scene_settings(), scene)
}

fn scene_settings() -> List<Text> {
  [
    "ADMIN_EMAIL=admin@example.com",
    "ADMIN_PASSWORD=a-password",
    "SMTP={scenarios.mail_relay_address("smtp")}",
    "MAIL_FROM=app@example.com",
    "SITE_URL=https://app.example",
  ]
}
