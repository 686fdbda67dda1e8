import tasks
import server/scenarios { kill, power_loss, start }
import ./scenes { Desk, jump_to, member, moment, open_desk, roll_out, set_passes, with_server }

with scenarios

test "an operator is guided through a procedure over three passes" {
  with_server(() => {
    desk = open_desk(member("ann", "engineer"), [(0, 100), (1000, 1200), (2000, 2600)])
    expect desk.show().text_at("step.instruction") == "Do heat."
    expect desk.send("confirm", "heat").text_at("error") == "not_begun"
    expect desk.send("begin", "open").text_at("error") == "wrong_step"
    expect desk.send("begin", "heat").json_at("safe") == "false"
    held = desk.send("confirm", "heat")
    expect held.json_at("safe") == "true"
    expect held.json_at("advice")
      == `{"action":"hold","reason":"required_wait","until":"2027-03-01T10:33:20.000Z"}`

    jump_to(moment(900))
    expect desk.send("begin", "open").text_at("error") == "no_contact"
    jump_to(moment(1000))
    expect desk.send("begin", "open").text_at("error") == "too_little_time"

    jump_to(moment(2000))
    expect desk.show().json_at("advice.at_risk") == "false"
    expect desk.send("begin", "open").status() == 200
      and desk.send("confirm", "open").status() == 200
    expect desk.send("begin", "close").text_at("error") == "required_wait"

    jump_to(moment(2490))
    expect desk.show().json_at("advice.at_risk") == "true"
    expect desk.send("begin", "close").status() == 200
    expect desk.send("confirm", "close", `,"reading":1`).text_at("error") == "bad_reading"
    expect desk.send("confirm", "close", `,"reading":true`).text_at("step.name") == "report"
    expect desk.send("begin", "report").status() == 200
    expect desk.send("confirm", "report").text_at("advice.action") == "finished"
    expect desk.send("begin", "report").text_at("error") == "run_over"

    // The log has what was done, and nothing that was refused.
    log = desk.log()
    expect log.int_at("items.size") == 8 and log.text_at("items.5.by") == "bo"
    expect log.text_at("items.5.event") == "confirmed" and log.json_at("items.5.reading") == "true"
  })
}

test "a wait holds to the second through a power failure" {
  with_server(() => {
    desk = open_desk(member("ann", "engineer"), [(0, 100), (500, 1200)])
    _ = desk.send("begin", "heat")
    confirmed = json.decode<Moment>(desk.send("confirm", "heat").json_at("as_of"))
    power_loss()
    start([])

    expect json.decode<Moment>(desk.show().json_at("advice.until")) == confirmed + 600s
    jump_to(confirmed + 599s)
    expect desk.send("begin", "open").text_at("error") == "required_wait"
    jump_to(confirmed + 600s)
    expect desk.send("begin", "open").status() == 200
  })
}

test "when several operators act at once, a step is begun once and passed once" {
  with_server(() => {
    desk = open_desk(member("ann", "engineer"), [(0, 600)])
    desks = [desk, Desk { ..desk, client: member("cy", "operator") }, desk]
    simulate(only: [], () => {
      for action in ["begin", "confirm"] {
        statuses = tasks.map(desks, it => it.send(action, "heat").status())
        expect statuses.sorted() == [200, 409, 409]
      }
    })

    expect desk.show().text_at("step.name") == "open"
  })
}

test "a step that races a cancel or a loss of contact is never left without verifying" {
  with_server(() => {
    ann = member("ann", "engineer")
    desk = open_desk(ann, [(0, 600)])
    statuses = simulate(only: [], () => tasks.map_index(3, i => match i {
      0 => desk.send("begin", "heat").status()
      1 => ann.post("/runs/{desk.run}/cancel", `{"reason":"Wrong tank."}`).status()
      else => ann.post("/satellites/aurora/contact/lost", "").status()
    }))

    // Whichever of the first two comes second is refused.
    expect statuses == [200, 409, 200] or statuses == [409, 200, 200]
    expect ann.post("/satellites/aurora/contact/regained", "").status() == 200
    expect desk.show().text_at("advice.action")
      == if statuses[0] == 200 { "verify" } else { "canceled" }
    expect ann.get("/runs/{desk.run}/log").int_at("items.size") == 1
  })
}

test "a run's log is read a page at a time, without any other run's entries" {
  with_server(() => {
    ann = member("ann", "engineer")
    desk = open_desk(ann, [(0, 600)])
    for action in ["begin", "confirm"] { _ = desk.send(action, "heat") }
    _ = ann.post("/runs/{desk.run}/cancel", `{"reason":"Start again."}`)
    second = Desk { ..desk, run: roll_out(ann, ["aurora"]).text_at("runs.0.id") }
    expect second.send("begin", "heat").status() == 200

    first = ann.get("/runs/{desk.run}/log?limit=2")
    expect first.int_at("items.size") == 2 and first.text_at("items.1.event") == "confirmed"
    rest = ann.get("/runs/{desk.run}/log?limit=2&from={first.text_at("next")}")
    expect rest.int_at("items.size") == 1 and rest.text_at("items.0.event") == "canceled"
    expect rest.json_at("next") == "null"
    expect ann.get("/runs/nothing/log").status() == 404
  })
}

test "a step that was cut off is verified before it's repeated or passed" {
  with_server(() => {
    desk = open_desk(member("ann", "engineer"), [(0, 100), (1000, 1100), (2000, 2100)])
    _ = desk.send("begin", "heat")
    kill()
    start([])
    jump_to(moment(100))
    expect desk.send("confirm", "heat").text_at("error") == "unconfirmed"
    expect desk.send("verify", "heat", `,"done":true`).text_at("error") == "unconfirmed"

    jump_to(moment(1000))
    expect desk.show().text_at("advice.action") == "verify"
    expect desk.send("begin", "heat").text_at("error") == "unconfirmed"
    expect desk.send("verify", "heat").status() == 400
    expect desk.send("verify", "heat", `,"done":false,"reading":1`).status() == 400
    expect desk.send("verify", "heat", `,"done":false`).int_at("attempt") == 2
    expect desk.send("begin", "heat", `,"attempt":2`).status() == 200

    // What was found of the first attempt says nothing about the second.
    jump_to(moment(2000))
    expect desk.send("verify", "heat", `,"done":false`).text_at("error") == "wrong_step"
    expect desk.send("verify", "heat", `,"attempt":2,"done":true`).text_at("step.name") == "open"
  })
}

test "contact that's lost early leaves the step unconfirmed, even once it's regained" {
  with_server(() => {
    desk = open_desk(member("ann", "engineer"), [(0, 600), (2000, 2600)])
    _ = desk.send("begin", "heat")
    lost = desk.client.post("/satellites/aurora/contact/lost", "")
    expect lost.json_at("contact_ends") == "null"
    expect desk.show().json_at("advice.until") == json.encode(moment(2000))

    expect desk.client.post("/satellites/aurora/contact/regained", "").status() == 200
    expect desk.send("confirm", "heat").text_at("error") == "unconfirmed"
    expect desk.send("verify", "heat", `,"done":true`).status() == 200
  })
}

test "a lost pass stays lost when a new timetable lists what's left of it" {
  with_server(() => {
    ann = member("ann", "engineer")
    desk = open_desk(ann, [(0, 600), (2000, 2600)])
    expect desk.client.post("/satellites/aurora/contact/lost", "").status() == 200
    jump_to(moment(200))
    set_passes(ann, "aurora", [("Troll", 200, 600), ("Troll", 2000, 2600)])
    expect desk.show().text_at("advice.action") == "hold"
    power_loss()
    start([])
    expect desk.show().json_at("advice.until") == json.encode(moment(2000))
    expect desk.send("begin", "heat").text_at("error") == "no_contact"

    expect desk.client.post("/satellites/aurora/contact/regained", "").status() == 200
    expect desk.send("begin", "heat").status() == 200
  })
}

test "whatever fails, an acknowledged step is kept and a retry doesn't pass it twice" {
  with_server(() => {
    desk = open_desk(member("ann", "engineer"), [(0, 3600)])
    keyed = ["begin", "confirm"].map(action => {
      (action, Desk { ..desk, client: desk.client.with_header("idempotency-key", action) })
    })

    replies = simulate(() => keyed.map(((action, it)) => it.send(action, "heat")))

    // A fault may have set the clock to a time outside the pass, when every action is refused.
    jump_to(moment(60))
    if replies[0].end is :status(200) { expect desk.show().text_at("advice.action") != "begin" }
    if replies[1].end is :status(200) { expect desk.show().text_at("step.name") == "open" }

    for (action, it) in keyed { expect it.send(action, "heat").status() == 200 }
    expect desk.show().text_at("step.name") == "open"
    expect desk.log().int_at("items.size") == 2
  })
}

test "canceling at a safe point frees the satellite, but can't get round verifying" {
  with_server(() => {
    ann = member("ann", "engineer")
    desk = open_desk(ann, [(0, 100), (1000, 1100)])
    (path, body) = ("/runs/{desk.run}/cancel", `{"reason":"Wrong tank."}`)
    expect desk.client.post(path, body).status() == 403
    _ = desk.send("begin", "heat")
    jump_to(moment(each(10, 100)))
    expect ann.post(path, `{"reason":"Trust me.","made_safe":true}`).text_at("error") == "step_open"

    jump_to(moment(1000))
    _ = desk.send("verify", "heat", `,"done":false`)
    expect ann.post(path, body).text_at("advice.action") == "canceled"
    expect ann.post(path, body).text_at("error") == "run_over"
    expect desk.send("begin", "heat", `,"attempt":2`).text_at("error") == "run_over"
    expect roll_out(ann, ["aurora"]).status() == 201
  })
}

test "a run isn't canceled inside a stretch until the spacecraft has been made safe" {
  with_server(() => {
    ann = member("ann", "engineer")
    desk = open_desk(ann, [(0, 2000)])
    for (time, step) in [(0, "heat"), (700, "open")] {
      jump_to(moment(time))
      for action in ["begin", "confirm"] { expect desk.send(action, step).status() == 200 }
    }

    path = "/runs/{desk.run}/cancel"
    expect ann.post(path, `{"reason":"Leak."}`).text_at("error") == "not_safe"
    expect ann.post(path, `{"reason":"Closed by hand.","made_safe":true}`).status() == 200
    log = ann.get("/runs/{desk.run}/log")
    expect log.text_at("items.4.event") == "canceled_as_made_safe"
    expect log.text_at("items.4.reason") == "Closed by hand." and log.text_at("items.4.by") == "ann"
  })
}
