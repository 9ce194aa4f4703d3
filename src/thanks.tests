import json
import tasks
import server/scenarios { kill, start, TestClient }
import ./scenes {
  ask_to_release, ask_to_thank, bundle_of, bundle_thanking, Collective, Draft, release_of, revise,
  unpack, upload, with_collective,
}
import ./workshop { hinge_by_cy, with_workshop, Workshop }

with scenarios

const all_credits = "CREDITS\nCy Okoro [1]\nAnn Lee [2]\nBo Chen [3]\n\n"

fn with_thanks(scene: fn(Workshop)) { with_workshop(thanks: ["Eve Adler", "Di Novak"], scene) }

// Checks that a bundle's notice is `opening` and then the mesh's own works and conditions, and that
// its download has that notice and the mesh's own files.
fn Workshop.expect_notice(self, bundle: Str, opening: Str) {
  own = @ann.get("/files/{@mesh}/notice").body
  expected = opening + (own.cut_text("\n\n").1 else panic("a blank line ends the credits"))
  expect not own.contains("THANKS")
  expect @ann.get("/bundles/{bundle}/notice").body == expected

  entries = unpack(@ann.get("/bundles/{bundle}/download"))
  expect entries[0] == "NOTICE.txt: {expected}"
  expect entries[1..] == unpack(@ann.get("/files/{@mesh}/download"))[1..]
}

test "a bundle's notice has its thanks between the credits and the works, even after a restart" {
  with_thanks(shop => {
    for _ in 0..2 {
      shop.expect_notice(shop.kit, "{all_credits}THANKS\nEve Adler\nDi Novak\n\n")
      expect shop.bo.get("/bundles/{shop.kit}/notice").body.starts_with("""
        CREDITS
        Cy Okoro [1]
        Ann Lee [2]
        Bo Chen [3]

        THANKS
        Eve Adler
        Di Novak

        WORKS
        [1] hinge.scad, under BY

        """)
      kill()
      start([])
    }
  })
}

test "with nobody to thank, a bundle's notice is its file's own" {
  with_thanks((Workshop { bo, mesh, .. }) => {
    own = bo.get("/files/{mesh}/notice").body
    expect own.starts_with("{all_credits}WORKS\n")
    for kit in [bundle_of(bo, [mesh]), bundle_thanking(bo, [mesh], [])] {
      expect bo.get("/bundles/{kit}/notice").body == own
    }
  })
}

test "a name that's given twice is printed as first spelled, in its first place" {
  with_thanks(shop => {
    kit = bundle_thanking(shop.bo, [shop.mesh], ["Di Novak", "Eve Adler", "DI NOVAK"])
    shop.expect_notice(kit, "{all_credits}THANKS\nDi Novak\nEve Adler\n\n")

    smiths = bundle_thanking(shop.bo, [shop.mesh], ["j.smith", "J Smith", "J. Smith", "J  SMITH"])
    shop.expect_notice(smiths, "{all_credits}THANKS\nj.smith\nJ Smith\n\n")
  })
}

test "all 64 names are printed, in order" {
  with_thanks(shop => {
    testers = List.filled_by(64, i => "Tester {i + 1}")
    kit = bundle_thanking(shop.bo, [shop.mesh], testers)
    shop.expect_notice(kit, "{all_credits}THANKS\n{testers.join("\n")}\n\n")
  })
}

test "an author who is both credited and thanked is named once, in the credits" {
  with_thanks(shop => {
    kit = bundle_thanking(shop.bo, [shop.mesh], ["Cy Okoro", "Eve Adler", "ANN  LEE"])
    shop.expect_notice(kit, "{all_credits}THANKS\nEve Adler\n\n")
    shop.expect_notice(bundle_thanking(shop.bo, [shop.mesh], ["bo chen"]), all_credits)
  })
}

test "a correction moves a name between the thanks and the credits" {
  with_thanks(shop => {
    kit = bundle_thanking(shop.bo, [shop.mesh], ["cy okoro", "eve adler"])
    shop.expect_notice(kit, "{all_credits}THANKS\neve adler\n\n")

    by_eve = Draft { ..hinge_by_cy, authors: ["Eve Adler"] }
    expect revise(shop.ann, shop.hinge, 1, by_eve).status() == 201
    shop.expect_notice(kit, "{all_credits.replace("Cy Okoro", "Eve Adler")}THANKS\ncy okoro\n\n")

    // Eve is still its author, but isn't owed credit any more.
    expect revise(shop.ann, shop.hinge, 2, Draft { ..by_eve, license: "Free" }).status() == 201
    shop.expect_notice(kit, "CREDITS\nAnn Lee [2]\nBo Chen [3]\n\nTHANKS\ncy okoro\neve adler\n\n")
  })
}

test "thanks change nothing in a report, whether or not the bundle is withheld" {
  with_thanks((Workshop { ann, bo, hinge, mesh, kit, .. }) => {
    first = bo.get("/bundles/{kit}/notice").body
    expect bo.get("/bundles/{kit}/report").body == bo.get("/files/{mesh}/report").body

    corrected = revise(ann, hinge, 1, Draft { ..hinge_by_cy, license: "SA" })
    expect corrected.json_at("affected_bundles") == json.encode([kit])
    withheld = bo.get("/bundles/{kit}/report")
    expect withheld.text_at("status") == "withheld"
    expect withheld.body == bo.get("/files/{mesh}/report").body
    for part in ["notice", "download"] { expect bo.get("/bundles/{kit}/{part}").status() == 409 }

    expect revise(ann, hinge, 2, hinge_by_cy).status() == 201
    expect bo.get("/bundles/{kit}/notice").body == first
  })
}

test "a release of a bundle keeps its thanks, which are no difference, and one of files has none" {
  with_thanks((Workshop { bo, mesh, kit, .. }) => {
    (of_kit, of_mesh) = (ask_to_release(bo, "bundle", kit).text_at("id"), release_of(bo, [mesh]))
    notice = bo.get("/bundles/{kit}/notice").body
    archive = bo.get("/bundles/{kit}/download").bytes()
    expect bo.get("/releases/{of_kit}/download").bytes() == archive
    expect bo.get("/releases/{of_mesh}/notice").body == bo.get("/files/{mesh}/notice").body

    expect bo.delete("/bundles/{kit}").status() == 204
    nothing = `{"credits":[],"works":[],"files":[],"terms":[]}`
    for release in [of_kit, of_mesh] {
      shown = bo.get("/releases/{release}")
      expect shown.text_at("standing") == "current"
      expect shown.json_at("added") == nothing and shown.json_at("removed") == nothing
    }

    expect bo.get("/releases/{of_kit}/notice").body == notice
    expect bo.get("/releases/{of_kit}/download").bytes() == archive
  })
}

test "a release takes no thanks of its own" {
  with_thanks((Workshop { bo, mesh, kit, .. }) => {
    for choice in [`"bundle":` + json.encode(kit), `"files":` + json.encode([mesh])] {
      for thanks in [`["Eve Adler"]`, "[]"] {
        body = `{"name":"Kit","place":"Our shop page",` + choice + `,"thanks":` + thanks + `}`
        expect bo.post("/releases", body).status() == 400
      }
    }

    expect bo.get("/releases").int_at("items.size") == 0
  })
}

test "a release that only thanks someone is outdated once they're owed credit" {
  with_thanks((Workshop { ann, bo, hinge, kit, .. }) => {
    release = ask_to_release(bo, "bundle", kit).text_at("id")
    by_both = Draft { ..hinge_by_cy, authors: ["Cy Okoro", "Eve Adler"] }
    expect revise(ann, hinge, 1, by_both).status() == 201

    shown = bo.get("/releases/{release}")
    expect shown.text_at("standing") == "outdated"
    expect shown.text_at("added.credits.0.name") == "Eve Adler"
    expect bo.get("/releases/{release}/notice").body.contains("THANKS\nEve Adler\nDi Novak\n\n")
  })
}

test "a bundle that's deleted as it's released has its thanks recorded, or isn't released" {
  with_thanks((Workshop { ann, bo, kit, .. }) => {
    notice = bo.get("/bundles/{kit}/notice").body
    (made, deleted) = simulate(only: [], () => {
      tasks.all(() => ask_to_release(ann, "bundle", kit), () => bo.delete("/bundles/{kit}"))
    })

    expect deleted.status() == 204
    if made.status() == 201 {
      expect ann.get("/releases/{made.text_at("id")}/notice").body == notice
    } else {
      expect made.text_at("error") == "unknown_bundle"
    }
  })
}

test "a thanked name can't have square brackets, or be a heading" {
  with_collective((Collective { ann, .. }) => {
    box = upload(ann, Draft {})
    for name in [
      "Eve Adler [1]",
      "Ann Lee [2]",
      "[1] x, under BY",
      "Eve [",
      "Eve ]",
      "CREDITS",
      "thanks",
      "WORKS",
      "Sharing  Conditions",
    ] {
      refused = ask_to_thank(ann, [box], ["Di Novak", name])
      expect refused.status() == 400
      for part in ["thanks[1]", "[ or ]", "CREDITS, THANKS, WORKS or SHARING CONDITIONS"] {
        expect refused.text_at("message").contains(part)
      }
    }

    expect ann.get("/bundles").int_at("items.size") == 0
    kit = bundle_thanking(ann, [box], ["Eve Adler (Leeds)", "Leeds Metal Works"])
    expect ann.get("/bundles/{kit}/notice").body
      .contains("\nTHANKS\nEve Adler (Leeds)\nLeeds Metal Works\n\n")
    _ = upload(ann, Draft { authors: ["Ann Lee [ed.]", "Works"] })
  })
}

test "no heading, credit or work of a notice can be thanked, however it's spelled" {
  with_thanks((Workshop { bo, mesh, kit, .. }) => {
    var lines = List<Text>()
    for section in bo.get("/bundles/{kit}/notice").body.split_text("\n\n") {
      lines.extend(section.lines().map(line => copy line).filter(line => line.has('[')))
      lines.push(section.lines()[0])
    }

    expect lines.has("Ann Lee [2]") and lines.has("SHARING CONDITIONS")
    for line in lines {
      for spelled in [
        line,
        line.lower_ascii(),
        " {line}\u{3000}",
        line.replace(" ", "\u{a0} "),
        "{line[..2]}\u{200b}{line[2..]}",
      ] {
        expect ask_to_thank(bo, [mesh], [spelled]).status() == 400
      }
    }

    expect bo.get("/bundles").int_at("items.size") == 1
  })
}
