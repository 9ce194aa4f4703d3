// The small collection that the tests of thanks and releases, and a few others, begin with.
import server/scenarios { TestClient }
import ./catalog
import ./scenes {
  ask_to_release, bundle_of, bundle_thanking, Collective, define_license, Draft, upload,
  with_collective,
}
import ./terms { Terms }

pub const hinge_by_cy = Draft { name: "hinge.scad", authors: ["Cy Okoro"] }
pub const mesh_by_bo = Draft { name: "box.stl", authors: ["Bo Chen"], editable: false }

pub data Workshop {
  sam: TestClient,
  ann: TestClient,
  bo: TestClient,
  hinge: Text,
  box: Text,
  mesh: Text,
  kit: Text,
}

// Ann's box borrows Cy's hinge. Bo has exported it, and saved that as a kit with these thanks.
pub fn with_workshop(thanks: List<Text>, scene: fn(Workshop)) {
  with_collective((Collective { sam, ann, bo }) => {
    hinge = upload(ann, hinge_by_cy)
    box = upload(ann, Draft { sources: [hinge] })
    mesh = upload(bo, Draft { ..mesh_by_bo, original: box })
    kit = if thanks.is_empty() {
      bundle_of(bo, [mesh])
    } else {
      bundle_thanking(bo, [mesh], thanks)
    }

    scene(Workshop { sam, ann, bo, hinge, box, mesh, kit })
  })
}

// The workshop, once Bo has released its kit.
pub data Shop {
  sam: TestClient,
  ann: TestClient,
  bo: TestClient,
  bo_id: Text,
  hinge: Text,
  box: Text,
  mesh: Text,
  kit: Text,
  release: Text,
  notice: Text,  // This and the archive are the kit's, when it was released.
  archive: List<u8>,
}

pub fn with_release(scene: fn(Shop)) {
  with_workshop(thanks: [], (Workshop { sam, ann, bo, hinge, box, mesh, kit }) => {
    define_license(sam, "SA", Terms {
      ..catalog.licenses["SA"],
      conditions: ["Say what you changed."],
    })

    made = ask_to_release(bo, "bundle", kit)
    expect made.status() == 201
    release = made.text_at("id")
    expect made.body == ann.get("/releases/{release}").body

    bo_id = bo.get("/bundles/{kit}").text_at("owner")
    notice = bo.get("/bundles/{kit}/notice").body
    archive = bo.get("/bundles/{kit}/download").bytes()
    scene(Shop { sam, ann, bo, bo_id, hinge, box, mesh, kit, release, notice, archive })
  })
}
