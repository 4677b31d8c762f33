// Scenes run the real main on a simulated network, disk and clock.
import server/members
import server/scenarios
import ./roles { Role }
import ./state { Profile }
import ./helpers/accounts { joined, signed_in }         // so that stet eval has them
import ./helpers/neighborhood { answered, elm_street }  // and these

// Starts the server and runs a scene. Put any settings that the server needs here, as in "LIMIT=5".
pub fn play(scene: fn()) {
  settings: [Str] = [
    "ADMIN_EMAIL=admin@example.com",
    "ADMIN_PASSWORD=a-password",
    "SMTP={scenarios.mail_relay_address("smtp")}",
    "MAIL_FROM=app@example.com",
    "SITE_URL=https://app.example",
  ]

  scenarios.run(main_with_earlier_name, settings: settings, scene)
}

// The real main, after it has added anyone whom `joined_earlier` asks for.
fn main_with_earlier_name() -> u8 {
  if Env.get("EARLIER_NAME") is some(name) {
    add_earlier(name) catch error { panic("{error}") }
  }

  main()
}

fn add_earlier(name: Str) {
  with saved_state.Store = database.open(state.store_options) {
    members.add_admin_from_env_with(
      "EARLIER_EMAIL",
      "ADMIN_PASSWORD",
      database,
      Role.admin.rank(),
      (draft, _) => draft.state.profiles.insert(draft.tx.user_id, Profile { name }),
    )
  }
}
