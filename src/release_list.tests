import server/scenarios
import ./catalog
import ./design { Attribution }
import ./manifest { manifest_of }
import ./scenes { close_release, Draft, release_of, release_pages, revise, sign_up, upload }
import ./workshop { Shop, with_release }

with scenarios

test "the list has each release up to its standing, and only for members" {
  with_release((Shop { bo, release, .. }) => {
    (listed, shown) = (bo.get("/releases").json_at("items.0"), bo.get("/releases/{release}").body)
    expect listed.ends_with(`"standing":"current"}`) and shown.starts_with(listed.trim_suffix("}"))

    (applicant, _) = sign_up("di")
    for path in ["", "/{release}", "/{release}/notice", "/{release}/download"] {
      expect applicant.get("/releases{path}").status() == 403
    }
  })
}

test "following the list's pages gives each release that's asked for, once and oldest first" {
  with_release(shop => {
    Shop { ann, bo, bo_id, .. } = shop
    (logo, lid) = (upload(ann, Draft {}), upload(ann, Draft { editable: false }))
    var made: List<(Text, Bool, Standing)> = [(shop.release, true, :current)]
    for is_bos in [false, true, true, false] {
      owner = if is_bos { bo } else { ann }
      closed = release_of(owner, [lid])
      expect close_release(owner, closed).status() == 200
      made.push((closed, is_bos, :closed))
      made.push((release_of(owner, [lid]), is_bos, :withheld))
      made.push((release_of(owner, [logo]), is_bos, :outdated))
      made.push((release_of(owner, [shop.mesh]), is_bos, :current))
    }

    expect revise(ann, logo, 1, Draft { authors: ["Di Novak"] }).status() == 201
    expect revise(ann, lid, 1, Draft { editable: false, license: "SA" }).status() == 201
    for owner in ["", bo_id] {
      for name in ["", "closed", "withheld", "outdated", "current"] {
        expected = made.filter_map(((id, is_bos, standing)) => {
          if (owner == "" or is_bos) and (name == "" or standing.name == name) {
            copy id
          } else {
            none
          }
        })

        for limit in [1, 3, 200] {
          found = release_pages(ann, "owner={owner}&standing={name}&limit={limit}")
          expect found.flat_map(page => copy page) == expected
          expect found.all(page => page.size <= limit)
        }
      }
    }

    expect release_pages(ann, "owner=nobody") == [[]]
    expect ann.get("/releases?from=zzz").int_at("items.size") == made.size
  })
}

// Adds a release that recorded what the files `then` call for, and now leads to the files `now`.
fn add_release(edit stored: State, id: Str, then: Choice, now: Choice) {
  stored.recordings.add(id, "", manifest_of(plan_today(stored, then)))
  stored.releases.put(id, Release {
    name: "Kit",
    place: "Shop",
    owner: "bo",
    at: Moment.epoch(),
    files: now,
    originals: [],
    notice_size: 0,
  })
}

test "a page that ends early, or even empty, leads on to the rest" {
  var stored = State {
    files: catalog.stored([("box", catalog.editable()), ("lid", catalog.editable(["box"]))]),
  }

  stored.licenses.put("BY", catalog.licenses["BY"])
  for number in 0..9 {
    // Each has the lid's manifest, so those that chose the box are outdated.
    files: Choice = if number % 4 == 0 { ["box"] } else { ["lid"] }
    add_release(edit stored, "{number}", then: ["lid"], now: files)
  }

  filter = Filter { owner: each(none, some("bo")), standing: :outdated }
  (max_releases, max_names) = each((2, 100), (100, 6))
  var found = List<List<Text>>(), from: Text? = ""
  while from is some(cursor) {
    page = page_of(stored, Wanted { from: cursor }, filter, max_releases, max_names)
    found.push(page.items.map(item => copy item.id))
    from = page.next
  }

  expect found == [["0"], [], ["4"], [], ["8"]]
}

test "a release is unknown just when it has or had too many names, and is then listed as in doubt" {
  license = each("BY", "Free")
  var stored = State {
    files: catalog.stored([
      ("hinge", catalog.editable(license: license)),
      ("box", catalog.editable(["hinge"], license)),
      ("lid", catalog.editable(["hinge", "box"], license)),
      ("case", catalog.editable(["lid"], license)),
      ("six", Attribution { ..catalog.editable(), authors: List.filled_by(6, i => "Ann {i}") }),
      ("seven", Attribution { ..catalog.editable(), authors: List.filled_by(7, i => "Ann {i}") }),
    ]),
  }

  for id, terms in catalog.licenses { stored.licenses.put(id, terms) }

  // The limit here is six names, which is also what the lid's three files count as.
  (then, now) = (each("lid", "six", "case", "seven"), each("lid", "six", "case", "seven"))
  add_release(edit stored, "kit", [then], [now])
  is_compared = [then, now].all(file => file is "lid" | "six")
  expected: ListedStanding = if not is_compared {
    :unknown
  } else if then == now {
    :current
  } else {
    :outdated
  }

  for name in ["", "closed", "withheld", "outdated", "current"] {
    page =
      page_of(stored, Wanted {}, Filter { owner: none, standing: Standing.from_name(name) }, 9, 6)
    is_listed =
      name == "" or name == expected.name or (not is_compared and name is "outdated" | "withheld")
    expect page.items.size == if is_listed { 1 } else { 0 }
    expect page.items.all(item => item.standing == expected)
  }
}
