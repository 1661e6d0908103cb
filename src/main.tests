// Starts the real server for the tests in scenes/, which can't name `main` themselves.
import server/scenarios

pub fn with_server(scene: fn()) {
  scenarios.run(
    main,
    settings: ["TOKENS=mo:[REDACTED]", "ADMIN_TOKENS=ada:[REDACTED]"],
    scene,
  )
}
