// Scenes run the real main on a simulated network, disk and clock.
import server/members
import server/scenarios { TestClient }
import ./account { joined, signed_in }  // so that stet eval has `joined`
import ./neighborhood { elm_street }    // so that stet eval has it
import ./roles { Role }
import ./state { Profile }
import ./shortlists { answered }  // so that stet eval has it

// Starts the server and runs a scene. Put any settings that the server needs here, as in "LIMIT=5".
pub fn play(scene: fn()) {
  settings: [Str] = [
    "ADMIN_EMAIL=admin@example.com",
    "ADMIN_PASSWORD=a-password",
    "SMTP={scenarios.mail_relay_address("smtp")}",
    "MAIL_FROM=app@example.com",
    "SITE_URL=https://app.example",
  ]

  scenarios.run(main_with_earlier_name, settings: settings, scene)
}

// Restarts the server, with someone whose saved name no request could give them any more. They're
// added by the settings as an admin, which is the one way past the rule on names.
pub fn joined_earlier(login: Str, name: Str) -> TestClient {
  scenarios.start(["EARLIER_EMAIL={login}@example.com", "EARLIER_NAME={name}"])
  signed_in(login)
}

fn main_with_earlier_name() -> u8 {
  if Env.get("EARLIER_NAME") is some(name) {
    add_earlier(name) catch error { panic("{error}") }
  }

  main()
}

fn add_earlier(name: Str) {
  with saved_state.Store = database.open(state.store_options) {
    members.add_admin_from_env_with(
      "EARLIER_EMAIL",
      "ADMIN_PASSWORD",
      database,
      Role.admin.rank(),
      (draft, _) => draft.state.profiles.insert(draft.tx.user_id, Profile { name }),
    )
  }
}
