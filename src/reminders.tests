import calls { Edit }
import tasks
import test_tabs { css }
import server/scenarios { TestClient, checkpoint, kill, set_peer, start, wait }
import ./assigning
import ./history
import ./main { play }
import ./people
import ./testing/dates { march, wait_until }
import ./testing/mailbox { mail, subjects }
import ./testing/scenes { Scene, all_wish_alike, another_season, exact_share_scene, wishing_scene }
import ./testing/steps { closing_call, reminding_call, wish }
import ./testing/users { disabling_call, id_of, invited }

with scenarios

fn send_reminder(cora: TestClient, season_id: Str, name: Str) {
  cora.send(reminding_call(cora, season_id, name))
}

const subject = "Reminder: your wish list for Wheat"
const copy_subject = "Copy of reminder to cy for Wheat"
const no_list = "You haven't handed in a list."

fn wording(balance: Str, list: Str, day: Str = "Fri, Mar 5 (UTC)") -> Text {
  "The nights will be dealt at noon on {day}. {balance} | {list} | "
    + "You can hand in or replace your list until the deal. "
    + "The page has any changes since this reminder."
}

fn reminder_mail(left: Int, list: Str, day: Str = "Fri, Mar 5 (UTC)") -> Text {
  "{subject} | {wording("You have {left} credits left to cover.", list, day)}"
}

// ## What it says

test "a reminder tells its dealer when the deal is, what they have left, and that no list is in" {
  play(() => {
    Scene { cora, id, .. } = wishing_scene()
    (since, figures) = (checkpoint(), cora.send(Server.standings.list(id)))
    send_reminder(cora, id, "cy")
    expect mail("cy", since) == [reminder_mail(52, no_list)]
    expect mail("admin", since)
      == ["{copy_subject} | {wording("You have 52 credits left to cover.", no_list)}"]
    for name in ["ann", "bo"] { expect mail(name, since) == [] }
    expect cora.send(Server.history.list(id, "")).lines.is_empty()
    expect cora.send(Server.standings.list(id)) == figures
  })
}

test "a reminder counts the nights that its dealer holds, and gives a put-off deal's new time" {
  play(() => {
    Scene { cora, id, .. } = wishing_scene()
    cora.send(Server.assigning.assign(id, march(19), id_of(cora, "bo")))
    cora.send(Server.dealing.put_off(id, march(8)))
    wait(5s)
    since = checkpoint()
    send_reminder(cora, id, "bo")
    expect mail("bo", since) == [reminder_mail(44, no_list, "Mon, Mar 8 (UTC)")]
  })
}

test "a coordinator who reminds herself gets one mail, with her list in her own order" {
  play(() => {
    Scene { cora, ann, id, .. } = wishing_scene()
    cora.send(Server.people.set_role(id_of(cora, "ann"), :coordinator))
    wish(ann, id, [22, 20, 18])
    since = checkpoint()
    send_reminder(ann, id, "ann")
    list = "Your list so far: | 1. Mon, Mar 22: 25 credits | 2. Sat, Mar 20: 120 credits | "
      + "3. Thu, Mar 18: 10 credits | Total: 155 credits"
    expect mail("ann", since) == [reminder_mail(124, list)]

    wish(ann, id, [])
    wait(2h)
    send_reminder(ann, id, "ann")
    expect mail("ann", since)
      == [reminder_mail(124, list), reminder_mail(124, "Your list is empty.")]
    expect since.outgoing_calls("MAIL").size == 2
  })
}

test "a dealer whose share is covered is told so, and a night that's held stays on their list" {
  play(() => {
    Scene { cora, cy, id, .. } = wishing_scene()
    cora.send(Server.assigning.assign(id, march(21), id_of(cora, "cy")))
    wish(cy, id, [21])
    wait(5s)
    since = checkpoint()
    send_reminder(cora, id, "cy")
    list = "Your list so far: | 1. Sun, Mar 21: 65 credits | Total: 65 credits"
    expect mail("cy", since)
      == ["{subject} | {wording("Your share is covered, with 13 credits extra.", list)}"]
  })
}

test "a share that's exactly covered is called that in a reminder, its copy and the deal's mail"
    with test_tabs {
  play(() => {
    Scene { cora, bo, cy, id, .. } = exact_share_scene(march(5))
    cora.send(Server.assigning.assign(id, march(21), id_of(cora, "cy")))
    wish(cy, id, [18])
    wish(bo, id, [])
    wait(5s)
    since = checkpoint()
    send_reminder(cora, id, "cy")
    list = "Your list so far: | 1. Thu, Mar 18: 10 credits | Total: 10 credits"
    withheld = "[A list is in. Only its dealer may see it, so this copy leaves that part out.]"
    expect mail("cy", since) == ["{subject} | {wording("Your share is exactly covered.", list)}"]
    expect mail("admin", since)
      == ["{copy_subject} | {wording("Your share is exactly covered.", withheld)}"]

    wait_until(5, "12:00:01")
    expect mail("cy", since)[1..] == [
      "The nights for Wheat have been dealt | You were dealt no nights. | That left your share exactly covered. Any open night goes to whoever claims it first. The page has any changes since the deal.",
    ]
    expect bo.open_tab("/seasons/{id}/deal").texts(css(".final-wishes p")) == ["It was empty."]
  })
}

test "a line break in a dealer's name doesn't cost the coordinator their copy" {
  play(() => {
    Scene { cora, id, .. } = wishing_scene()
    _ = cora.send(
      Server.people.rename(id_of(cora, "cy"), Edit.of("cy", "cy\r\nBcc: bo@example.com"))
    )
    since = checkpoint()
    send_reminder(cora, id, "cy")
    expect ["admin", "bo", "cy"].map(name => mail(name, since).size) == [1, 0, 1]
  })
}

// ## When it's refused

test "a dealer is reminded at most once an hour, whoever asks, and through a restart" {
  play(() => {
    Scene { cora, ann, id, .. } = wishing_scene()
    cora.send(Server.people.set_role(id_of(cora, "ann"), :coordinator))
    to_cy = reminding_call(cora, id, "cy")
    since = checkpoint()
    wait_until(1, "10:00")
    cora.send(to_cy)
    wait(5s)
    kill()
    start([])
    wait_until(1, "10:59:59")
    for coordinator in [copy cora, copy ann] {
      expect coordinator.send(to_cy) fails e
        and e.message == "cy was reminded less than an hour ago."
    }

    send_reminder(ann, id, "bo")
    wait_until(1, "11:00")
    cora.send(to_cy)
    expect subjects("cy", since) == [subject, subject] and subjects("bo", since) == [subject]
    expect subjects("admin", since) == [copy_subject, copy_subject]
    expect subjects("ann", since) == ["Copy of reminder to bo for Wheat"]
  })
}

test "each season has its own hour" {
  play(() => {
    Scene { cora, id, .. } = wishing_scene()
    other_id = another_season(cora, [("cy", 5)])
    cora.send(closing_call(cora, other_id, march(5)))
    wait(5s)
    since = checkpoint()
    for season_id in [id, other_id] { send_reminder(cora, season_id, "cy") }
    expect subjects("cy", since) == [subject, subject]
  })
}

test "a reminder that's refused mails nobody" {
  play(() => {
    (Scene { cora, bo, id, .. }, _) = (wishing_scene(), invited("di"))
    other_id = another_season(cora, [("cy", 5)])
    expect send_reminder(cora, other_id, "cy") fails e and e.message == "This season has no deal."
    cora.send(closing_call(cora, other_id))
    wait(5s)
    since = checkpoint()
    expect bo.send(reminding_call(cora, id, "cy")) fails e and e.kind is :forbidden
    for outsider_id in [id_of(cora, "admin"), id_of(cora, "di"), ""] {
      expect cora.send(Server.reminders.remind(id, outsider_id)) fails e
        and e.message == "They aren't one of this season's dealers."
    }

    cora.send(disabling_call(cora, "bo"))
    expect send_reminder(cora, id, "bo") fails e and e.message == "bo's account is disabled."
    expect send_reminder(cora, other_id, "cy") fails e and e.message == "This season has no deal."
    wait_until(5, "12:00")
    expect send_reminder(cora, id, "cy") fails e and e.message.ends_with("dealt.")
    expect subjects("cy", since) == ["The nights for Wheat have been dealt"]
    expect since.outgoing_calls("MAIL").size == 2  // The other is Ann's mail about the deal.
  })
}

test "reminders work until noon in the season's zone, or an early deal" {
  play(() => {
    scene = wishing_scene(zone: "America/Chicago")
    Scene { cora, id, .. } = scene
    all_wish_alike(scene)
    wait_until(5, "17:59:50")
    send_reminder(cora, id, "bo")
    if each(false, true) { cora.send(Server.dealing.deal_now(id)) } else { wait(11s) }
    expect send_reminder(cora, id, "cy") fails e
      and e.message == "The nights have already been dealt."
  })
}

// ## Held-up mail, races and crashes

test "a held-up reminder and its copy are dropped once the deal has been put off" {
  play(() => {
    Scene { cora, id, .. } = wishing_scene()
    since = checkpoint()
    set_peer("smtp", :down)
    send_reminder(cora, id, "cy")
    cora.send(Server.dealing.put_off(id, march(8)))
    set_peer("smtp", :ok)
    wait(1h)
    expect subjects("cy", since) == ["The deal for Wheat has been put off"]
    expect subjects("admin", since) == []
  })
}

test "a held-up reminder and its copy are dropped once the nights have been dealt" {
  play(() => {
    scene = wishing_scene(1)
    Scene { cora, id, .. } = scene
    all_wish_alike(scene)
    since = checkpoint()
    set_peer("smtp", :down)
    send_reminder(cora, id, "cy")
    if each(false, true) { cora.send(Server.dealing.deal_now(id)) } else { wait_until(1, "12:00") }
    set_peer("smtp", :ok)
    wait(1h)
    expect subjects("cy", since) == ["The nights for Wheat have been dealt"]
    expect subjects("admin", since) == []
  })
}

test "a held-up reminder tells of when the button was pressed" {
  play(() => {
    Scene { cora, cy, id, .. } = wishing_scene()
    wish(cy, id, [22])
    since = checkpoint()
    set_peer("smtp", :down)
    send_reminder(cora, id, "cy")
    wish(cy, id, [18])
    cora.send(Server.assigning.assign(id, march(19), id_of(cora, "cy")))
    set_peer("smtp", :ok)
    wait(1h)
    expect mail("cy", since).filter(text => text.starts_with(subject))
      == [reminder_mail(52, "Your list so far: | 1. Mon, Mar 22: 25 credits | Total: 25 credits")]
  })
}

test "of two coordinators who remind a dealer at the same time, only one does" {
  play(() => {
    Scene { cora, ann, id, .. } = wishing_scene()
    cora.send(Server.people.set_role(id_of(cora, "ann"), :coordinator))
    since = checkpoint()
    racers = [cora, ann].map(it => it.new_call(reminding_call(it, id, "cy")))
    statuses = simulate(only: [], () => tasks.map_index(2, i => racers[i].send().status()))
    expect statuses.sorted() == [200, 400]
    expect subjects("cy", since) == [subject]
    expect ["admin", "ann"].map(name => subjects(name, since).size)
      == if statuses[0] == 200 { [1, 0] } else { [0, 1] }
  })
}

test "through a crash or a disk fault, a reminder is mailed exactly if its hour has started" {
  set_time_limit(2m)
  play(() => {
    Scene { cora, id, .. } = wishing_scene()
    (to_cy, since) = (reminding_call(cora, id, "cy"), checkpoint())
    simulate(() => _ = cora.new_call(to_cy).send())
    wait(30m)
    was_mailed = not subjects("cy", since).is_empty()
    expect subjects("admin", since).is_empty() == not was_mailed
    expect cora.post_call(to_cy).status() == if was_mailed { 400 } else { 200 }
  })
}

// ## The page

test "a coordinator reminds a dealer from the Deal tab, and is told if it's too soon"
    with test_tabs {
  play(() => {
    Scene { cora, id, .. } = wishing_scene()
    (tab, since) = (cora.open_tab("/seasons/{id}/deal"), checkpoint())
    tab.click("Remind cy")
    expect tab.is_visible("A reminder is on its way to cy.")
    expect ["ann", "bo", "cy", "admin"].map(name => subjects(name, since).size) == [0, 0, 1, 1]
    tab.click("Remind cy")
    expect tab.is_visible("cy was reminded less than an hour ago.")
    expect subjects("cy", since) == [subject]
  })
}

test "only a coordinator has Remind buttons, and only until the deal" with test_tabs {
  play(() => {
    Scene { cora, bo, id, .. } = wishing_scene()
    wait_until(5, "11:59:50")
    tabs = [cora, bo].map(viewer => viewer.open_tab("/seasons/{id}/deal"))
    expect tabs.map(tab => tab.count(css(".turnout button"))) == [3, 0]
    wait_until(5, "12:00:05")
    expect tabs[0].texts(css(".turnout li")) == ["ann No list", "bo No list", "cy No list"]
  })
}
