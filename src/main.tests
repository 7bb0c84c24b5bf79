// These tests run the real server on a simulated network, disk and clock.
import server/scenarios { Reply, TestClient, anonymous }
import ./clients { send_form, sign_up }

fn with_server(scene: fn()) { scenarios.run(main, scene) }

fn lodge(client: TestClient, parcel: Str, parent_area: Str) -> Reply {
  send_form(client, "/lodgements", [
    :field("parcel", parcel),
    :field("parent_area_dm2", parent_area),
  ])
}

test "a lodgement needs a surveyor, a parcel and its area" with scenarios {
  with_server(() => {
    ann = sign_up("ann")
    expect lodge(ann, "CT 12/345", "300").status() == 201
    expect lodge(anonymous(), "CT 12/345", "300").status() == 401
    expect lodge(ann, " ", "300").text_at("field") == "parcel"
    expect lodge(ann, "CT 12/345", "3.5").text_at("field") == "parent_area_dm2"
  })
}
