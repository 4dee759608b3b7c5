// The server's tests are in scenes/. This is here since no other file can reach `main`.
import server/scenarios

pub fn with_server(scene: fn()) { scenarios.run(main, scene) }
