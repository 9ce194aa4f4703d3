// Today's server, on data that an earlier version saved.
import json
import server/rules
import server/saved_state
import server/saved_state_disk
import server/scenarios { TestClient }
import server/store
import ./catalog
import ./design { Attribution, Design, Designs }
import ./main
import ./scenes { Draft, log_in_steward, release_of, revise, steward_settings, supply, unpack }
import ./terms { Terms }

with scenarios

data OlderCorrection {
  member: Text,
  at: Moment,
  reason: Text,
  before: Attribution,
  after: Attribution,
  affected_bundles: List<Text>,
}

data OlderBundle { name: Text, owner: Text, files: List<Text> }

// These are the tables of a server that had no releases or thanks, and took empty uploads. Today's
// rules allow no new one.
type OlderState {
  licenses: store.Table<Text, Terms> = store.Table(),
  files: Designs = store.Table(),
  bundles: store.Table<Text, OlderBundle> = store.Table(),
  corrections: store.Table<(Text, Int), OlderCorrection, store.OnDisk> = store.Table(),
}

OlderState is store.Tables

OlderState is saved_state.Stored {
  keeps_members = true
  fn rules(_before: OlderState, _after: OlderState, edit _tx: saved_state.Tx) {}
}

fn store_an_empty_box() {
  older = saved_state.Database<OlderState>.new()
  with saved_state.Store = saved_state_disk.open(older) {
    older.change(rules.no_caller(), (state, tx) => {
      state.corrections.put(("box", 1), OlderCorrection {
        member: "ann",
        at: tx.now,
        reason: "Oops.",
        before: catalog.editable(author: "Ann Le"),
        after: catalog.editable(),
        affected_bundles: [],
      })

      state.bundles.put("kit", OlderBundle { name: "Kit", owner: "ann", files: ["box"] })
      state.licenses.put("BY", catalog.licenses["BY"])
      state.files.put("box", Design {
        name: "box.scad",
        uploader: "ann",
        attribution: catalog.editable(),
        content: catalog.content_of(""),
      })
    })
  }
}

fn serve_older_data() -> u8 {
  store_an_empty_box() catch e { panic("the store didn't open: {e}") }
  main.main()
}

// The scene is given the steward.
fn with_older_data(scene: fn(TestClient)) {
  scenarios.run(serve_older_data, settings: steward_settings, () => scene(log_in_steward()))
}

test "empty contents that are already stored stay as they are, and aren't missing" {
  with_older_data(sam => {
    expect supply(sam, "box", "cube();").text_at("error") == "has_content"
    expect revise(sam, "box", 1, Draft { authors: ["Bo Chen"] }).status() == 201
    expect unpack(sam.get("/files/box/download"))[1..] == ["files/box/box.scad: "]
  })
}

test "a correction from before there were releases names none" {
  with_older_data(sam => {
    release = release_of(sam, ["box"])
    expect revise(sam, "box", 1, Draft { authors: ["Bo Chen"] }).status() == 201

    history = sam.get("/files/box/corrections")
    expect history.json_at("items.0.affected_releases") == "[]"
    expect history.json_at("items.1.affected_releases") == json.encode([release])
  })
}

test "a bundle from before there were thanks has none" {
  with_older_data(sam => {
    expect sam.get("/bundles/kit").json_at("thanks") == "[]"
    expect sam.get("/bundles").json_at("items.0.thanks") == "[]"

    notice = sam.get("/bundles/kit/notice").body
    expect notice == sam.get("/files/box/notice").body
    expect notice.starts_with("CREDITS\nAnn Lee [1]\n\nWORKS\n")
  })
}
