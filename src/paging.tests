import server/scenarios
import ./scenes { Draft, pages_of, revise }
import ./workshop { hinge_by_cy, with_workshop, Workshop }

with scenarios

test "following next gives each file once, oldest first" {
  with_workshop(thanks: [], (Workshop { ann, hinge, box, mesh, .. }) => {
    expect pages_of(ann, "/files?limit=2", "id") == [[hinge, box], [mesh]]
  })
}

test "following next gives each of a file's corrections once, oldest first" {
  with_workshop(thanks: [], (Workshop { ann, hinge, .. }) => {
    for revision in 1..=3 {
      corrected = Draft { ..hinge_by_cy, authors: ["Cy Okoro {revision}"] }
      expect revise(ann, hinge, revision, corrected).status() == 201
    }

    expect pages_of(ann, "/files/{hinge}/corrections?limit=2", "revision") == [["2", "3"], ["4"]]
  })
}

test "a page's limit is from 1 to 200" {
  with_workshop(thanks: [], (Workshop { ann, .. }) => {
    statuses = [0, 1, 200, 201].map(limit => ann.get("/files?limit={limit}").status())
    expect statuses == [400, 200, 200, 400]
  })
}
