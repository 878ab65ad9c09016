// Helpers for the tests that run the real server on a simulated network, disk and clock.
import server/scenarios { TestClient, anonymous, as_user }
import ./main

pub fn with_server(scene: fn()) {
  scenarios.run(
    main.main,
    settings: ["ADMIN_NAME=admin", "ADMIN_PASSWORD=admin plays guitar"],
    scene,
  )
}

pub fn sign_up(name: Str) -> TestClient {
  as_user(name)
    .with_login(anonymous().post("/join", "name={name}&password={name}+plays+guitar", :form))
}

pub fn log_in(name: Str) -> TestClient {
  as_user(name)
    .with_login(anonymous().post("/login", "name={name}&password={name}+plays+guitar", :form))
}

pub const greensleeves = `{"title":"Greensleeves","artist":"Traditional"}`

pub const verse_and_chorus = `{"sections":[{"name":"verse","measures":2},{"name":"chorus","measures":1,"beats":3}],"order":["verse","chorus","verse"]}`

// Has the admin request and outline a song, and returns its path.
pub fn outlined_song(outline: Str = verse_and_chorus) -> Text {
  admin = log_in("admin")
  song = "/songs/{admin.post("/songs", greensleeves).text_at("id")}"
  expect admin.put("{song}/outline", outline).status() == 200
  song
}
