// Scenes run the real main on a simulated network, disk and clock. The helpers are in src/testing.
import tasks
import server/scenarios { Reply, wait }
import ./account { joined }  // so that stet eval has it

// Starts the server and runs a scene. Put any settings that the server needs here, as in "LIMIT=5".
pub fn play(scene: fn()) {
  settings: [Str] = [
    "ADMIN_EMAIL=admin@example.com",
    "ADMIN_PASSWORD=a-password",
    "SMTP={scenarios.mail_relay_address("smtp")}",
    "MAIL_FROM=app@example.com",
    "SITE_URL=https://app.example",
  ]

  scenarios.run(main, settings: settings, scene)
}

// Makes `count` calls that overlap. A simulation only tries a dozen orders of a whole server's
// tasks, so this has it do that for each of several gaps between the calls.
pub fn racing(count: Int, call: concurrent fn(Int) -> Reply) -> List<Reply> {
  gap = 250us * each(0..16)
  simulate(only: [], () => tasks.map_index(count, index => {
    wait(gap * index)
    call(index)
  }))
}
