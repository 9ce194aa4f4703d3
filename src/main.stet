// A store of design files that follows remixes back to their sources, and adds the right credits
// and source files to every download.
//
// What must never happen, and what stops it. README.md says just how far each proof goes.
//
// Credits and thanks
// - An author who is owed credit is left out or named twice, or someone is credited for another's
//   work. promises.stet rules that out for a plan, and notice.stet proves that it's printed as it
//   is.
// - Someone who is thanked isn't named, or a credited author is named again under the thanks.
//   notice.stet and thanks.stet prove that neither happens.
// - Thanks change what's owed, or pass for a credit or a heading. A plan is made without them, and
//   rules.stet proves that no route saves such a name.
//
// Downloads
// - A bundle goes out without a required source file, or with terms that conflict. promises.stet
//   proves that its plan is withheld, and archive.stet can't be given such a plan, or skip a file.
// - A bundle is withheld without cause, or for a made-up reason. promises.stet and report.stet
//   prove that it isn't.
//
// Files and corrections
// - A file becomes its own ancestor. rules.stet and acyclic.stet prove that no route can do that.
// - A file is lost, or its contents are wrong. rules.stet proves that none is removed, replaced,
//   empty or of another size than it says. files.stet refuses a fragment or a wrong digest, which
//   is only tested.
// - A correction goes unrecorded, or overlooks a bundle or a release. impact.stet proves that its
//   search misses none, and rules.stet that the record has what was found.
// - A credit or a term is dropped just by leaving a field out. corrections.stet refuses that, which
//   is only tested. licenses.stet proves that its `save` drops none, so a new route has to use it.
//
// Releases
// - A release is called current, or downloads, though it isn't what's owed today. standing.stet
//   proves when it's current, and archive.stet can't be given one that lacks a credit or a file.
// - A release is changed or removed. rules.stet proves that no route does either.
// - Large or many releases stop other requests. They're on disk, the list gives up at a limit
//   (release_list.stet), closing compares nothing, corrections and changes of terms are `patient`
//   (patience.stet), and every route has the CPU time for its share of the store's work. That those
//   are enough is only tested.
//
// Who may do what
// - Someone changes what isn't theirs, or a file, a bundle or a release gets another owner.
//   rules.stet proves that no route allows that.
// - The collective is left without a steward. rules.stet checks that whoever sets a role is a
//   steward, and that it isn't their own.

import cores
import settings
import system
import server/auth
import server/config
import server/http
import server/members
import server/saved_state
import server/saved_state_disk
import ./access
import ./accounts
import ./bundles
import ./corrections
import ./downloads
import ./files
import ./licenses
import ./new_release
import ./release_list
import ./releases
import ./state { database }

fn add_routes(edit router: http.Router<Text>) {
  // Any write may be given the store's own work to do, so none has less CPU time than main allows.
  claim before http.Router<Text>.with(_, options, _) { options.cpu is none }

  accounts.add_routes(edit router)
  licenses.add_routes(edit router)
  files.add_routes(edit router)
  bundles.add_routes(edit router)
  router.health("/healthz", () => true)

  // These go through a whole ancestry, which may have many thousands of files.
  router.with(http.Options { memory: 2 << 30 }, group => {
    corrections.add_routes(edit group)
    downloads.add_routes(edit group)
    release_list.add_routes(edit group)
    releases.add_routes(edit group)
    new_release.add_routes(edit group)
  })
}

fn sign_in(request: http.SignInRequest) -> auth.SignIn<Text> {
  members.identify_caller(request, database.members())
}

fn main() {
  system.private_file_modes()  // so that this machine's other users can't read what it saves
  host = settings.host("HOST") else "127.0.0.1"
  port = settings.port("PORT") else 8080
  http_config = http.Config {
    max_body: 65_536,
    // The store has each write do a step of rewriting its log, on that request's CPU time. After
    // large releases a step takes seconds, so every route has the most that's allowed.
    cpu: 60s,
    staff_role: access.steward_rank,
    logged_params: ["id"],
  }

  // Check the settings first, since opening the data may upgrade it, and that can't be undone.
  http_config.validate(host)

  // A release is saved in one change, and its notice may be of any size.
  options = saved_state.Options { max_change_bytes: system.no_limit }
  with saved_state.Store = saved_state_disk.open(database, options) {
    members.add_admin_from_env("STEWARD_NAME", "STEWARD_PASSWORD", database, access.steward_rank)
    cores.each(config.core_count(port), _ => {
      http.serve(
        host,
        port,
        http_config,
        sign_in,
        http.coded_errors,
        add_routes,
        store: database.upkeep(),
      )
    })
  }
}
