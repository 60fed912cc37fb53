// `simulate` runs a test many times, with a crash, a power loss, a full disk or a failed sync at
// each write in turn.
import tasks
import server/scenarios { set_disk_fault, write_bytes_until }
import ./console {
  ask, holdings, lose_power, outcome, receive, record, rejoin, run, sign_in, with_incident,
}

with scenarios

const server_full =
  "error server_full: nothing changed; whoever runs the server must give it more memory or disk"

// A change may still be on its way to a slow disk when its console is cut off.
fn let_saves_finish() { scenarios.wait(5s) }

test "whatever fails, a handover happens whole or not at all, and a confirmed one is kept" {
  with_incident(() => {
    run("ann", ["action ann Fail over", "fix Cache is off", "handover commander bob"])
    run("bob", ["brief", "ack 6", "accept 4"])
    reply = simulate(() => {
      _ = outcome("bob", "reassign 5 cy")
      outcome("bob", "confirm commander")
    })

    let_saves_finish()
    _ = rejoin("cy")
    if record("cy").last() == "bob took over commander from ann: #4 to bob, #5 to cy" {
      expect reply != "not_saved"
      expect holdings("cy")
        == ["role commander: bob", "#4 open action, owner bob", "#5 temporary fix, owner cy"]
    } else {
      expect reply != "ok"
      expect holdings("cy")
        == ["role commander: ann", "#4 open action, owner ann", "#5 temporary fix, owner ann"]
    }
  })
}

test "whatever fails, a retraction that was saved is shown to somebody who had read the finding" {
  with_incident(() => {
    run("ann", ["finding Disk is full"])
    run("bob", ["brief"])
    reply = simulate(() => {
      _ = outcome("bob", "ack 4")
      outcome("ann", "retract 4 wrong host")
    })

    let_saves_finish()
    is_shown = rejoin("bob").contains("#4 RETRACTED finding")
    expect is_shown == (record("bob").size == 5)
    expect is_shown or reply != "ok"
  })
}

test "whatever fails, a retraction is saved along with the doubt that it casts, or not at all" {
  with_incident(() => {
    run("ann", ["finding Disk is full", "fix Backups are paused", "link 5 4"])
    reply = simulate(() => outcome("ann", "retract 4 wrong host"))

    let_saves_finish()
    is_marked = rejoin("ann").contains("#5 temporary fix IN DOUBT")
    expect is_marked or reply != "ok"
    expect is_marked == ask("ann", "log").contains("RETRACTED finding #4 (wrong host), putting #5")
    expect is_marked == ask("ann", "brief").contains("#5")
  })
}

test "whatever fails, an item is reopened with its owner, its doubt and its entry, or not at all" {
  with_incident(() => {
    run("ann", ["finding Disk is full", "fix Backups are paused", "link 5 4", "remove 5"])
    run("ann", ["retract 4 wrong host"])
    reply = simulate(() => outcome("bob", "reopen 5 still in place"))

    let_saves_finish()
    is_open = rejoin("cy").contains("#5 temporary fix IN DOUBT, owner ann")
    expect is_open or reply != "ok"
    expect is_open == ask("cy", "log").contains("bob reopened fix #5 (IN DOUBT) for ann")
  })
}

test "a retraction that's still being saved when its reader rejoins is announced, and stays unread" {
  with_incident(() => {
    run("ann", ["finding Disk is full"])
    run("bob", ["brief", "ack 4"])
    set_disk_fault(:slow(3s))
    _ = scenarios.write_bytes("ann", "retract 4 wrong host\n", 10ms)
    scenarios.close("ann")
    expect not rejoin("bob").contains("RETRACTED")

    let_saves_finish()
    expect receive("bob").contains("ann RETRACTED finding #4")
    expect rejoin("bob").contains("#4 RETRACTED finding")
  })
}

test "while the disk is full, changes are refused and responders can still get in and read" {
  with_incident(() => {
    run("bob", ["fix Cache is off"])
    set_disk_fault(:full)
    expect ask("bob", "remove 4") == server_full
    expect rejoin("ann").contains("#4 temporary fix, owner bob")

    set_disk_fault(:ok)
    expect outcome("ann", "close") == "fixes_remain"
    run("bob", ["remove 4"])
  })
}

test "any change that meets a full disk is told so, changes nothing, and works once there's room" {
  (name, line) = each(
    ("ann", "open dns Lookups fail"),
    ("dee", "join db"),
    ("ann", "retract 4 wrong host"),
    ("ann", "action cy Page the vendor"),
    ("ann", "link 5 4"),
    ("ann", "done 5"),
    ("ann", "drop 5 not needed"),
    ("ann", "take ops"),
    ("cy", "leave"),
    ("cy", "ack 6"),
    ("cy", "cancel commander"),
    ("bob", "reassign 5 cy"),
    ("bob", "confirm commander"),
  )
  with_incident(() => {
    run("ann", ["finding Disk is full", "action ann Fail over", "handover commander bob"])
    run("bob", ["brief", "ack 6", "accept 5"])
    run("cy", ["brief"])
    sign_in("dee")
    before = seen_by("cy")

    set_disk_fault(:full)
    for _ in 0..3 { expect ask(name, line) == server_full }
    expect seen_by("cy") == before

    set_disk_fault(:ok)
    let_saves_finish()
    expect seen_by("cy") == before
    run(name, [line])
  })
}

fn seen_by(name: Str) -> List<Text> {
  ["incidents", "status", "log", "brief"].map(line => ask(name, line))
}

test "whatever fails while several act at once, a change that's told nothing changed isn't saved" {
  with_incident(() => {
    names: List<Text> = ["ann", "bob", "cy"]
    replies = simulate(() => tasks.map(names, name => ask(name, "finding by {name}")))

    let_saves_finish()
    lose_power(rejoining: ["cy"])
    for at, name in names {
      is_saved = record("cy").has("{name} recorded a finding: by {name}")
      if replies[at].contains("nothing changed") { expect not is_saved }
      if replies[at].starts_with("ok ") { expect is_saved }
    }
  })
}

test "a console on another incident is told of just what was saved, through a failing disk" {
  fault: scenarios.DiskFault = each(:full, :error)
  with_incident(() => {
    run("bob", ["open cdn Images are slow"])
    run("ann", ["action bob First"])
    expect receive("bob").ends_with("bob: First")

    set_disk_fault(fault)
    expect outcome("ann", "action bob Second") != "ok"
    expect receive("bob") == ""

    set_disk_fault(:ok)
    scenarios.wait(2m)
    expect ask("ann", "action bob Third").starts_with("ok #5 ")
    notice = receive("bob")
    expect notice.starts_with("* db #5 ")
      and notice.ends_with("Z ann recorded an action for bob: Third")
    expect notice.lines().size == 1
  })
}

test "a console that stops reading holds up nobody, and misses nothing" {
  with_incident(() => {
    for _ in 0..250 { run("ann", ["finding {"x".repeat(1_000)}"]) }
    run("ann", ["retract 4 wrong host"])

    heard = write_bytes_until("bob", "", 10s, so_far => so_far.contains("RETRACTED finding #4"))
    numbers = heard.body.lines().map(line => "{line.words().list()[1]}")
    expect numbers == List.filled_by(251, at => "#{at + 4}")
  })
}

test "a change that meets a disk error is called neither saved nor unsaved" {
  with_incident(() => {
    set_disk_fault(:error)
    expect outcome("bob", "fix Cache is off") == "maybe_saved"
    expect outcome("ann", "close") == "not_saved"

    // Once the disk works, the record says what happened, and the fix can be recorded again.
    set_disk_fault(:ok)
    scenarios.wait(2m)
    expect record("bob").size == 3
    expect ask("bob", "fix Cache is off") == "ok #4 bob recorded a temporary fix: Cache is off"
  })
}
