// All that more than one test file uses, apart from `play`, which has to be in main.tests to call
// main. A scene starts on Monday, March 1, 2027.
import calls { Edit, Seen }
import test_tabs { BrowserTab, css }
import time { Date }
import server/scenarios {
  Checkpoint, TestClient, anonymous, as_user, becomes_true, checkpoint, last_as_reply, wait,
}
import ../share/steps { Action }
import ./account
import ./cards { Card }
import ./decisions { Version }
import ./leavers
import ./people { Colleague, Details, Name }
import ./problems
import ./reset

// ## Time

pub fn march(day: Int) -> Date { Date.of(2027, 3, day) else panic("no such day") }

// Waits until this long after a day in March begins, in UTC.
pub fn wait_until(day: Int, time: Duration = 9h) {
  wait(march(day).start_of_day() + time - Clock.now())
}

// ## People

pub data Company { director: TestClient, hana: TestClient, lee: TestClient, ann: TestClient }

// Most scenes start here. Ann reports to Lee, who reports to Hana, who reports to the director.
pub fn company() -> Company {
  Company {
    director: signed_in("director"),
    hana: newcomer("Hana"),
    lee: newcomer("Lee", under: "Hana"),
    ann: newcomer("Ann", under: "Lee"),
  }
}

// The settings in `play` add a director, who is `signed_in("director")`.
pub fn signed_in(name: Str) -> TestClient {
  signing_in = Server.account.sign_in("{name}@example.com", "a-password")
  as_user(name).with_login(anonymous().post_call(signing_in))
}

// Returns someone whom the director has invited, and who has chosen a password and signed in.
pub fn newcomer(name: Name, under: Str = "Director") -> TestClient {
  (director, since, login) = (signed_in("director"), checkpoint(), name.lower_ascii())
  _ = director.send(Server.people.invite(name, "{login}@example.com", id_of(director, under)))
  anonymous().send(Server.reset.set_password(mailed_code(login, since), "a-password"))
  signed_in(login)
}

// `name` is the one that they were invited under, so this finds them after a rename too.
pub fn colleague(director: TestClient, name: Str) -> Colleague {
  (everyone, email) = (director.send(Server.people.list()), Text("{name}@example.com"))
  copy (everyone.first_where(it => it.email.equals_no_case_ascii(email)) else panic("not listed"))
}

pub fn id_of(director: TestClient, name: Str) -> Text { colleague(director, name).id }

pub fn rename(director: TestClient, name: Str, new_name: Name) {
  person = colleague(director, name)
  change = Edit.of(person.details, Details { ..person.details, name: new_name })
  _ = director.send(Server.people.update(person.id, change))
}

pub fn put_under(director: TestClient, name: Str, manager: Str?) {
  moved = colleague(director, name)
  manager_id = manager.map(it => id_of(director, it))
  director.send(Server.people.move(moved.id, Seen.of(moved.details), manager_id))
}

pub fn see_out(director: TestClient, name: Str) {
  leaver = colleague(director, name)
  director.send(Server.leavers.mark_left(leaver.id, Seen.of(leaver.details)))
}

pub fn bring_back(director: TestClient, name: Str) {
  director.send(Server.leavers.bring_back(id_of(director, name)))
}

// ## Problems

// These are 69, 39 and 22 characters long.
pub const roof = "The roof leaks over bay 4, and the stock there is wet after each rain"
pub const roof_by_lee = "Bay 4's roof leaks and is wetting stock"
pub const roof_by_hana = "Bay 4 needs a new roof"

pub const roof_again = "{roof}. It's dripping again."
pub const van = "The van's brakes are down to the metal"
pub const door = "The fire door in bay 2 doesn't close"

pub const no_more_today = "You've written 100 reports and notes in 24 hours. Try again tomorrow."

// Returns the problem's id.
pub fn post(author: TestClient, words: Str = roof, day: Int = 5) -> Text {
  author.send(Server.problems.raise(to_manager(author), words, march(day)))
}

// Returns the new problem's id.
pub fn post_again(author: TestClient, id: Text, words: Str = roof_again, day: Int = 20) -> Text {
  author.send(Server.problems.raise(to_manager(author), words, march(day), earlier_id: id))
}

// Whom this person's screen would name, if it were up to date.
pub fn to_manager(writer: TestClient) -> Seen<Text?> {
  Seen.of(writer.send(Server.account.me()).manager_id)
}

pub fn to_nobody() -> Seen<Text?> { Seen.of(none) }

pub fn as_raised(id: Str) -> Seen<Version> { Seen.of(Version { id, step_count: 1 }) }

// Takes a step, having just read the problem. An owner promises the latest date that they can,
// unless they're given one.
pub fn act(person: TestClient, id: Str, action: Action, words: Str = "Noted", day: Date? = none) {
  story = person.send(Server.problems.story(id))
  (seen, recipient) = (Seen.of(story.version), Seen.of(story.recipient_id))
  person.send(
    Server.decisions.take_step(seen, recipient, action, words, day else story.dates.latest)
  )
}

pub fn own_and_report_fix(holder: TestClient, id: Str) {
  act(holder, id, :own)
  act(holder, id, :report_fix)
}

// Returns the id of a problem of Ann's that's dated March 4, whose fix Lee has promised for
// March 5.
pub fn promised_by_lee(staff: Company) -> Text {
  id = post(staff.ann, day: 4)
  act(staff.lee, id, :own, words: "Will look.", day: march(5))
  id
}

pub fn card_for(reader: TestClient, id: Str) -> Card { reader.send(Server.problems.story(id)).card }

pub fn is_missed(reader: TestClient, id: Str) -> Bool {
  card_for(reader, id).promise?.is_missed == true
}

// Checks that the page would offer just these, and that the server refuses all the rest.
pub fn expect_only(person: TestClient, id: Str, allowed: [Action]) {
  expect person.send(Server.problems.story(id)).choices.map(it => it.action) == allowed
  for action in Action.all.filter(it => not allowed.has(it)) {
    expect act(person, id, action, words: roof_by_hana) fails e and e.kind is :forbidden
  }
}

// ## Mail

// Each mail's recipient and text, on one line.
pub fn mail_since(since: Checkpoint) -> List<Text> {
  wait(1m)
  ["ann", "lee", "hana", "director"].flat_map(name => {
    since.outgoing_calls("MAIL {name}@example.com").map(sent => {
      "{name}: {last_as_reply([sent]).body.words().list().join(" ")}"
    })
  })
}

// Returns the code in the newest mail to them, which starts with a link that ends in it.
pub fn mailed_code(name: Str, since: Checkpoint) -> Text {
  to_them: Text = "MAIL {name.lower_ascii()}@example.com"
  expect becomes_true(20s, () => not since.outgoing_calls(to_them).is_empty())
  line = copy last_as_reply(since.outgoing_calls(to_them)).body.lines()[0]
  Text(line.cut('#').1 else line)
}

// The text of each of Monday's reminders.
pub const open_problems = "Your weekly roll-up has open problems: https://app.example/roll-up"
pub const fix_to_confirm = "Weekly reminder: you have a fix to confirm: https://app.example/raised"

pub const can_send_up =
  "Weekly reminder: you can send a stalled problem up: https://app.example/raised"

pub const fix_and_send_up = "Weekly reminder: you have a fix to confirm, and can send a stalled problem up: https://app.example/raised"

// The mail that goes out at 08:00 on this day in March, with none in the hours before.
pub fn reminders_on(day: Int) -> List<Text> {
  wait_until(day, time: 0h)
  since = checkpoint()
  wait_until(day, time: 8h - 2m)
  expect mail_since(since).is_empty()
  wait(1m)
  mail_since(since)
}

// ## The page

pub fn sign_in_by_form(tab: BrowserTab, name: Str, password: Str) {
  tab.type("Email", "{name}@example.com")
  tab.type("Password", password)
  tab.click("Sign in")
}

pub fn answer(tab: BrowserTab, button: Str, words: Str, day: Str? = none) {
  wait(3s)  // The page ignores a click on a button that has only just appeared.
  tab.click(button)
  tab.type(css("textarea"), words)
  if day is some(typed) { tab.type("When will it be fixed?", typed) }
  tab.click("Send")
}

// The words of each problem under this heading, in order.
pub fn listed(tab: BrowserTab, title: Str) -> List<Text> {
  tab.texts(css("section[aria-label=\"{title}\"] a"))
}

// Each count at the top of a roll-up or the overview, after its heading.
pub fn counts(tab: BrowserTab) -> List<Text> {
  tab.texts(css(".stats > div")).map(it => it.words().list().join(" "))
}

// Makes a change that this tab won't hear of for 20 seconds, unless it asks.
pub fn while_behind(tab: BrowserTab, change: fn()) {
  tab.set_network(:late_request(20s), only: "/_calls/live")
  wait(3s)
  change()
}

pub fn paste_words(tab: BrowserTab, words: Str) {
  tab.type(css("textarea"), "")
  tab.paste(css("textarea"), words)
}

pub fn under_field(tab: BrowserTab) -> List<Text> { tab.texts(css(".words-field > small")) }

// ## Checks that are also made on an earlier release's data

pub const zero_width = "\u{200b}"
pub const over_the_limit = "Keep it to 1,200 characters."

// `button` opens the form for `action`, a step whose words are optional.
pub fn expect_invisible_words_limited(
  person: TestClient,
  id: Str,
  action: Action,
  button: Str,
  day: Str? = none,
) {
  before = person.send(Server.problems.story(id))
  tab = person.open_tab("/problems/{id}")
  tab.click(button)
  if day is some(typed) { tab.type("When will it be fixed?", typed) }
  for (words, excess) in [
    (zero_width.repeat(1_201), "1 character"),
    (zero_width.repeat(660_000), "658,800 characters"),
    ("{zero_width}\n".repeat(5_000), "8,799 characters"),
  ] {
    expect act(person, id, action, words: words) fails e and e.message == over_the_limit
    paste_words(tab, words)
    tab.click("Send")
    expect under_field(tab) == [over_the_limit, "{excess} too long"]
    expect person.send(Server.problems.story(id)) == before
  }

  paste_words(tab, " {zero_width.repeat(1_200)}\n")
  expect under_field(tab) == ["0 characters left"]
  tab.click("Send")
  added = person.send(Server.problems.story(id)).trail[before.trail.size..]
  expect added.map(it => (it.action, it.words)) == [(action, "")]
}

// `id` is an open problem of Ann's that Lee holds.
pub fn expect_nothing_awaited_of_leaver(director: TestClient, id: Str) {
  before = told_to_lee(id)
  expect before.size > 2 and not before.any(it => it.contains("has left"))
  see_out(director, "Ann")
  told = told_to_lee(id)
  expect told.size >= before.size and told[..2].all(it => it.contains("Ann has left"))
  expect told.filter(it => it.replace("Ann has left", "").contains("Ann")) == []
  bring_back(director, "Ann")
  expect told_to_lee(id) == before
}

// Where Lee's card and his page say that it stands, and then what each form says will follow.
fn told_to_lee(id: Str) -> List<Text> {
  tab = signed_in("lee").open_tab("/desk")
  var told = tab.texts(css(".standing"))
  tab.visit("/problems/{id}")
  told.append(tab.texts(css(".standing")))
  wait(3s)
  for button in tab.texts(css(".next-steps button")) {
    tab.click(button)
    told.append(tab.texts(css("dialog form > p")))
    tab.click("Cancel")
  }

  tab.close()
  told
}
