// The small collection that the tests of thanks and releases, and a few others, begin with.
import server/scenarios { TestClient }
import ./scenes { bundle_of, bundle_thanking, Collective, Draft, upload, with_collective }

pub const hinge_by_cy = Draft { name: "hinge.scad", authors: ["Cy Okoro"] }
pub const mesh_by_bo = Draft { name: "box.stl", authors: ["Bo Chen"], editable: false }

pub data Workshop {
  sam: TestClient,
  ann: TestClient,
  bo: TestClient,
  hinge: Text,
  box: Text,
  mesh: Text,
  kit: Text,
}

// Ann's box borrows Cy's hinge. Bo has exported it, and saved that as a kit with these thanks.
pub fn with_workshop(thanks: List<Text>, scene: fn(Workshop)) {
  with_collective((Collective { sam, ann, bo }) => {
    hinge = upload(ann, hinge_by_cy)
    box = upload(ann, Draft { sources: [hinge] })
    mesh = upload(bo, Draft { ..mesh_by_bo, original: box })
    kit = if thanks.is_empty() {
      bundle_of(bo, [mesh])
    } else {
      bundle_thanking(bo, [mesh], thanks)
    }

    scene(Workshop { sam, ann, bo, hinge, box, mesh, kit })
  })
}
