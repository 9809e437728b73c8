import test_tabs { BrowserTab, css, in_row }
import server/scenarios { TestClient, anonymous, checkpoint }
import ./main { play }
import ./reset
import ./roles { Role }
import ./station { id_of, joined, mailed_code, signed_in }

test "an admin invites a storekeeper, demotes them, and disables them" with scenarios, test_tabs {
  play(() => {
    (office, since) = (signed_in("admin").open_tab("/account"), checkpoint())
    office.click("Crew")
    office.click("Invite someone")
    office.type("Their name", "ann")
    office.type("Their email", "ann@example.com")
    office.type("Their role", "storekeeper")
    office.click("Invite")
    anonymous().send(Server.reset.set_password(mailed_code("ann@example.com", since), "a-password"))

    ann = signed_in("ann")
    expect ann.send(Server.people.list()).size == 2
    expect office.is_visible("The next week will be divided among 2 people.")
    office.click("Admin gets a share")
    expect office.is_visible("The next week will be divided among 1 person.")
    office.click("Change ann")
    office.click("Make crew")
    expect ann.send(Server.people.list()) fails e and e.kind is :forbidden
    office.click("Change ann")
    office.click("Disable account")
    expect ann.send(Server.people.list()) fails e and e.kind is :signed_out
  })
}

// Returns the confirmation. With no `role`, "Their role" is left alone.
fn invite_kim(office: BrowserTab, role: Str?) -> Text {
  office.click("Invite someone")
  office.type("Their name", "Kim")
  office.type("Their email", "kim@example.com")
  if role is some(name) { office.type("Their role", name) }
  office.click("Invite")
  confirmation = office.texts(css(".toast > :not(button)")).join("")
  office.click("Dismiss")
  confirmation
}

fn listed_role(office: BrowserTab) -> Text { office.texts(in_row("kim@example.com", css("td")))[2] }

test "sending a storekeeper a new link keeps her role, and says so" with scenarios, test_tabs {
  play(() => {
    (office, at_first) = (signed_in("admin").open_tab("/crew"), checkpoint())
    expect invite_kim(office, "storekeeper") == "Their invitation is on its way."
    first_code = mailed_code("kim@example.com", at_first)

    since = checkpoint()
    confirmation = invite_kim(office, none)
    expect listed_role(office) == "Storekeeper"
      and mailed_code("kim@example.com", since) != first_code
    expect confirmation == "Their invitation is on its way. Their role is still storekeeper."

    expect invite_kim(office, "admin") == "Their invitation is on its way."
    expect listed_role(office) == "Admin"
    office.click("Change Kim")
    office.click("Make crew")
    expect listed_role(office) == "Crew"
  })
}

test "whoever invites someone again, and as whatever, their role never goes down" with scenarios {
  set_time_limit(2m)
  play(() => {
    admin = signed_in("admin")
    (held, asked) = (Role.all[each(0..Role.all.size)], Role.all[each(0..Role.all.size)])
    _ = admin.send(Server.people.invite("Kim", "kim@example.com", held))

    inviter = each(Role.storekeeper, Role.admin)
    inviting = Server.people.invite("Kim", each("kim@example.com", "KIM@example.com"), asked)
    is_refused = joined("Ann", role: inviter).send(inviting) fails _
    expect is_refused == (inviter is :storekeeper and (held is not :crew or asked is not :crew))

    listed = admin.send(Server.people.list()).filter(it => it.name == "Kim").map(it => it.role)
    expect listed == [if is_refused or asked.rank() < held.rank() { held } else { asked }]
  })
}

test "a storekeeper can't give a role, or change their equals or an admin" with scenarios {
  play(() => {
    (ann, _) = (joined("ann", role: :storekeeper), joined("bo", role: :storekeeper))
    inviting = Server.people.invite("cy", "cy@example.com", :storekeeper)
    expect ann.send(inviting) fails e and e.kind is :forbidden
    for person in ann.send(Server.people.list()) {
      expect ann.send(Server.people.set_disabled(person.id, true)) fails e and e.kind is :forbidden
    }
  })
}

test "an admin can disable another, even the first, but not themselves" with scenarios {
  play(() => {
    (ann, first) = (joined("ann", role: :admin), signed_in("admin"))
    ann_id = id_of(ann, "ann")
    ann.send(Server.people.set_disabled(id_of(ann, "admin"), true))
    expect first.send(Server.people.list()) fails e and e.kind is :signed_out
    expect ann.send(Server.people.set_disabled(ann_id, true)) fails e and e.kind is :forbidden
  })
}

fn with_shares(keeper: TestClient) -> List<Text> {
  keeper.send(Server.people.list()).filter(it => it.has_share).map(it => it.name).sorted()
}

test "someone has a share from their invitation until they're disabled" with scenarios {
  play(() => {
    (keeper, _) = (signed_in("admin"), joined("Ann"))
    ann_id = id_of(keeper, "Ann")
    _ = keeper.send(Server.people.invite("Bo", "bo@example.com", :crew))
    expect with_shares(keeper) == ["Admin", "Ann", "Bo"]

    keeper.send(Server.people.set_share(id_of(keeper, "admin"), false))
    keeper.send(Server.people.set_disabled(ann_id, true))
    expect keeper.send(Server.people.set_share(ann_id, true)) fails e
      and e.message.contains("Enable it first")
    expect with_shares(keeper) == ["Bo"]

    keeper.send(Server.people.set_disabled(ann_id, false))
    keeper.send(Server.people.withdraw(id_of(keeper, "bo")))
    expect with_shares(keeper) == ["Ann"]
  })
}

test "sending an invitation again doesn't give back a share" with scenarios {
  play(() => {
    keeper = signed_in("admin")
    _ = keeper.send(Server.people.invite("Bo", "bo@example.com", :crew))
    keeper.send(Server.people.set_share(id_of(keeper, "bo"), false))
    _ = keeper.send(Server.people.invite("Bo", "bo@example.com", :crew))
    expect with_shares(keeper) == ["Admin"]
  })
}

test "enabling an account gives no share to someone who had none" with scenarios {
  play(() => {
    (keeper, _) = (signed_in("admin"), joined("Ann"))
    ann_id = id_of(keeper, "Ann")
    keeper.send(Server.people.set_share(ann_id, false))

    // A screen that's out of date can enable an account that's already enabled.
    if each(true, false) { keeper.send(Server.people.set_disabled(ann_id, true)) }
    keeper.send(Server.people.set_disabled(ann_id, false))
    expect with_shares(keeper) == ["Admin"]
  })
}

test "a share outlasts being disabled twice, but not being switched off meanwhile" with scenarios {
  play(() => {
    (keeper, _, _) = (signed_in("admin"), joined("Ann"), joined("Bo"))
    (ann_id, bo_id) = (id_of(keeper, "Ann"), id_of(keeper, "Bo"))
    for id in [ann_id, ann_id, bo_id] { keeper.send(Server.people.set_disabled(id, true)) }
    keeper.send(Server.people.set_share(bo_id, false))
    for id in [ann_id, bo_id] { keeper.send(Server.people.set_disabled(id, false)) }
    expect with_shares(keeper) == ["Admin", "Ann"]
  })
}
