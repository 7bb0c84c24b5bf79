// The ways that a scene starts. Each runs the real server on a simulated network, disk and clock.
import server/scenarios
import /src/main

pub const registrar_settings: List<Text> = [
  "REGISTRAR_NAME=registrar",
  "REGISTRAR_PASSWORD=registrar password",
]

pub fn with_server(scene: fn()) {
  scenarios.run(main.main, settings: registrar_settings, scene)
}

pub fn with_quota(mib: Int, scene: fn()) {
  scenarios.run(main.main, settings: registrar_settings + ["SURVEYOR_QUOTA_MIB={mib}"], scene)
}
