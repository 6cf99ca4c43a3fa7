// The steps that scenes share. A step that only one file uses stays in that file.
//
// `Server.FILE.NAME(…)` makes the call that the page would. A client's `send` sends it and returns
// the result, or fails as it would on the page. `post_call` returns the whole reply. A helper that
// returns an ExportCall leaves the sending to its scene, which may race it or expect a refusal.
import calls { Edit, Seen }
import test_tabs { BrowserTab, css }
import extra/data_table { Query }
import server/scenarios {
  Checkpoint, Reply, TestClient, anonymous, as_user, becomes_true, checkpoint, last_as_reply, wait,
}
import ../share/joining { anyone_may_join }
import ../share/reasons { Reason }
import ./account
import ./archive { Edition }
import ./complaints { ListedComplaint }
import ./conversations { Subject }
import ./going_back { Plan }
import ./library
import ./own_conversations
import ./people
import ./report
import ./reset
import ./roles { Role }
import ./state { Answer, Content, Grounds }
import ./verdicts { Said }
import ./writing { Revision }

// ## Accounts

pub fn address_of(name: Str) -> Text { "{name}@example.com" }

pub fn joined(name: Str) -> TestClient {
  if not anyone_may_join { return invited(name) }
  since = checkpoint()
  _ = post_join(name, none)
  as_user(name).with_login(post_join(name, mailed_code(name, since)))
}

pub fn post_join(name: Str, code: Text?) -> Reply {
  anonymous().post_call(Server.account.join(name, address_of(name), "a-password", code))
}

// Returns the code in the newest mail to them, which starts with that or with a link that ends in
// it.
pub fn mailed_code(name: Str, since: Checkpoint) -> Text {
  to_them: Text = "MAIL {address_of(name).lower_ascii()}"
  expect becomes_true(20s, () => not since.outgoing_calls(to_them).is_empty())
  line = copy last_as_reply(since.outgoing_calls(to_them)).body.lines()[0]
  Text(line.cut('#').1 else line)
}

// The settings in `play` add an admin, who is `signed_in("admin")`.
pub fn signed_in(name: Str) -> TestClient {
  signing_in = Server.account.sign_in(address_of(name), "a-password")
  as_user(name).with_login(anonymous().post_call(signing_in))
}

// Returns someone who has accepted the admin's invitation.
pub fn invited(name: Str, role: Role = :reader) -> TestClient {
  (admin, since) = (signed_in("admin"), checkpoint())
  admin.send(Server.people.invite(name, address_of(name), role))
  anonymous().send(Server.reset.set_password(mailed_code(name, since), "a-password"))
  signed_in(name)
}

pub fn writer(name: Str) -> TestClient { invited(name, :writer) }

// Invites someone who has yet to accept, and returns the code in their link.
pub fn invite_writer(admin: TestClient, name: Str) -> Text {
  since = checkpoint()
  admin.send(Server.people.invite(name, address_of(name), :writer))
  mailed_code(name, since)
}

pub fn join_by_form(tab: BrowserTab, name: Str) {
  if not anyone_may_join {
    _ = invited(name)
    return sign_in_by_form(tab, name, "a-password")
  }

  tab.click("Create an account")
  tab.type("Email", address_of(name))
  tab.type("Name", name)
  tab.type("Password", "a-password")
  since = checkpoint()
  tab.click("Join")
  tab.type("Code", mailed_code(name, since))
  tab.click("Join")
}

pub fn sign_in_by_form(tab: BrowserTab, name: Str, password: Str) {
  tab.type("Email", address_of(name))
  tab.type("Password", password)
  tab.click("Sign in")
}

// ## Articles

// The article that most scenes start from, as `published(author, "Wi-Fi")`.
pub const wifi_article = Content { title: "Wi-Fi", topic: "Network", body: "Pick Office." }

// Returns the article's id.
pub fn published(
  author: TestClient,
  title: Str,
  topic: Str = wifi_article.topic,
  body: Str = wifi_article.body,
) -> Text {
  author.send(Server.writing.publish(Content { title, topic, body }))
}

// Saves a version that has one more sentence.
pub fn rewritten(author: TestClient, id: Str, cures: List<Reason>) {
  revised(author, id, cures, it => it.body = "{it.body} Then wait.")
}

// Saves the current version with this edit.
pub fn revised(author: TestClient, id: Str, cures: List<Reason>, make_edit: fn(edit Content)) {
  _ = author.send(revising(author, id, cures, make_edit))
}

pub fn revising(
  author: TestClient,
  id: Str,
  cures: List<Reason>,
  make_edit: fn(edit Content),
) -> calls.ExportCall<Revision> {
  was = author.send(Server.library.article(id)).content
  var now = copy was
  make_edit(edit now)
  rewriting(id, was, now, cures)
}

// A rewrite from an editor that was opened on `was`.
pub fn rewriting(
  id: Str,
  was: Content,
  now: Content,
  cures: List<Reason>,
) -> calls.ExportCall<Revision> {
  Server.writing.rewrite(id, Edit.of(Revision { content: was }, Revision { content: now, cures }))
}

pub const only_spacing =
  "Spacing alone cures nothing. To cure a complaint, change the title or the text."

pub fn confirming(id: Str, shown: Plan) -> calls.ExportCall<()> {
  Server.going_back.confirm(id, shown.version, shown.latest, shown.ticks.map(it => it.reason))
}

// Returns the reasons that the plan named, with their standing counts.
pub fn gone_back(staff: TestClient, id: Str, version: Int) -> List<(Reason, Int)> {
  shown = staff.send(Server.going_back.plan(id, version))
  staff.send(confirming(id, shown))
  shown.ticks.map(it => (it.reason, it.standing))
}

pub fn archiving(id: Str, version: Int) -> calls.ExportCall<()> {
  Server.archive.set_archived(Seen.of(Edition { id, version, is_archived: false }), true)
}

pub fn restoring(id: Str, version: Int) -> calls.ExportCall<()> {
  Server.archive.set_archived(Seen.of(Edition { id, version, is_archived: true }), false)
}

// ## Verdicts

pub fn complain(reader: TestClient, id: Str, version: Int, reason: Reason, comment: Str = "") {
  reader.send(Server.verdicts.give(id, version, :failed(reason), comment))
}

pub fn praise(reader: TestClient, id: Str, version: Int) {
  reader.send(Server.verdicts.give(id, version, :helpful, ""))
}

pub fn withdrawing(
  id: Str,
  version: Int,
  reason: Reason,
  comment: Str = "",
) -> calls.ExportCall<()> {
  Server.verdicts.withdraw(Seen.of(Said {
    article_id: id,
    version,
    answer: :failed(reason),
    comment,
  }))
}

// The tab is in Your verdicts.
pub fn withdraw_by_form(tab: BrowserTab, version: Int) {
  wait(1s)
  tab.click("Withdraw your complaint about Wi-Fi, version {version}")
  tab.click("Withdraw it")
  wait(5s)
}

pub fn answers_of(reader: TestClient) -> List<(Int, Answer)> {
  reader.send(Server.verdicts.mine()).map(verdict => (verdict.version, verdict.answer))
}

// ## What the report says

pub fn standing_and_flags(staff: TestClient, id: Str) -> (Int, Int) {
  summary = staff.send(Server.report.overview(id)).summary
  (summary.standing, summary.flags)
}

// Each version's ticks, oldest first.
pub fn ticks_by_version(staff: TestClient, id: Str) -> List<List<Reason>> {
  newest_first = staff.send(Server.report.overview(id)).versions
  newest_first.reversed().map(version => version.cures.map(it => it.reason))
}

// Gives the oldest first.
pub fn complaints_on(staff: TestClient, id: Str) -> List<ListedComplaint> {
  staff.send(Server.complaints.list(id, Query { sort: "given_at" })).rows
}

// ## Conversations

// The first message on a complaint, from a writer who saw it like this.
pub fn starting(id: Str, seen: ListedComplaint, text: Str) -> calls.ExportCall<()> {
  grounds = Grounds { reason: seen.reason, comment: seen.comment }
  subject = Subject { id, version: seen.version, number: seen.number, grounds }
  Server.conversations.start(Seen.of(subject), text)
}

// Starts a conversation on one of the article's complaints, which count from the oldest.
pub fn ask(staff: TestClient, id: Str, position: Int, text: Str) {
  staff.send(starting(id, complaints_on(staff, id)[position], text))
}

pub fn answer(reader: TestClient, id: Str, version: Int, text: Str) {
  reader.send(Server.own_conversations.reply(id, version, text))
}

// Is empty if they have no conversation about that version.
pub fn heard_by(reader: TestClient, id: Str, version: Int) -> List<Text> {
  own = reader.send(Server.own_conversations.thread(id, version)) catch refusal {
    expect refusal.kind is :not_found
    return []
  }

  own.transcript.messages.map(it => "{it.writer else "The reader"}: {it.text}")
}

// Goes from the report to one of its complaints. The first row has the newest.
pub fn discussing(staff: TestClient, id: Str, row: Int) -> BrowserTab {
  tab = staff.open_tab("/ranking/{id}")
  tab.click(css("tbody tr:nth-child({row}) a"))
  tab
}

pub fn own_conversation(reader: TestClient) -> BrowserTab {
  tab = reader.open_tab("/verdicts")
  tab.click(css("li a.button[href^='/verdicts']"))
  tab
}

pub fn send_by_form(tab: BrowserTab, text: Str) {
  tab.type("Your message", text)
  tab.click("Send")
  wait(5s)
}

pub fn shown_messages(tab: BrowserTab) -> List<Text> {
  (senders, texts) = (tab.texts(css(".messages b")), tab.texts(css(".messages p")))
  expect tab.count(css(".messages time")) == texts.size
  List.filled_by(texts.size, i => "{senders[i]}: {texts[i]}")
}
