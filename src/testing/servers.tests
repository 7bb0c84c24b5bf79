// The ways that a scene starts. Each runs the real server on a simulated network, disk and clock.
import server/scenarios { TestClient }
import /src/main
import ./clients { lodge_four, new_examiner, sign_up }

pub const registrar_settings: List<Text> = [
  "REGISTRAR_NAME=registrar",
  "REGISTRAR_PASSWORD=registrar password",
]

pub fn with_server(scene: fn()) {
  scenarios.run(main.main, settings: registrar_settings, scene)
}

pub fn with_quota(mib: Int, scene: fn()) {
  scenarios.run(main.main, settings: registrar_settings + ["SURVEYOR_QUOTA_MIB={mib}"], scene)
}

// Ann has lodged the lodgement whose id the scene is given, and Eve is an examiner.
pub fn with_lodgement(scene: fn(TestClient, TestClient, Text)) {
  with_server(() => {
    (ann, eve) = (sign_up("ann"), new_examiner("eve"))
    scene(ann, eve, lodge_four(ann, "CT 12/345").text_at("id"))
  })
}
