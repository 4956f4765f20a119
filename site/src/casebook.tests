import test_tabs { BrowserTab, css, open_tab, wait }
import ./helpers/pages {
  begin_morning_one, leave_round, load_pans, name, open_round, read, remarks, spelled, weigh,
}
import ./helpers/rounds { arriving_at, played, without_casebook }
import ./round { Round, Visit, answer_at }

with test_tabs

const sure = "Sure. No tilt would have left it to luck."

fn salims_loads(tab: BrowserTab) -> List<Text> { spelled(tab, ".instead .dish") }

// What Salim's button puts on each pan.
fn load_from_button(tab: BrowserTab) -> List<Text> {
  tab.click("Let Salim load the pans")
  [".pan-left .glass", ".pan-right .glass"].map(pan => spelled(tab, pan).join(""))
}

fn turn_to(tab: BrowserTab, baker: Str) { tab.click(css("[role=tab]", text: baker)) }

fn has_story(tab: BrowserTab, baker: Baker) -> Bool {
  text = read(tab, "").join("")
  expect text.contains(baker.story().reason) == text.contains(baker.story().ruling)
  text.contains(baker.story().reason)
}

fn expect_empty(tab: BrowserTab) {
  expect tab.has_text(css(".casebook"), "Once you name a letter, the casebook will hold that try")
  expect read(tab, ":is(.entry, .story, [role=tab])").is_empty()
}

fn expect_dawud_proved(tab: BrowserTab) {
  expect read(tab, ".plea") == ["“Here. Sit. Eat. Rest.”"]
  expect read(tab, ".entry header") == ["Try 1 Proved by the balance"]
  expect spelled(tab, ".entry li > .pans .dish") == ["SIT", "EAT", "EAT", "REST"]
  expect read(tab, ".result")
    == ["The right pan sank, leaving I and S.", "The right pan sank, leaving I."]
  expect read(tab, ".named") == ["You named I. The false letter was I."]
  expect has_story(tab, :dawud) and read(tab, ".unkept").is_empty()
  expect remarks(tab) == [sure, sure] and salims_loads(tab).is_empty()
}

test "a try shows its paid weighings and not its repeats, and a catch adds the story" {
  set_time_limit(120s)
  tab = open_round(arriving_at(:dawud))
  weigh(tab, "sit", "eat")
  load_pans(tab, "eat", "sit")
  weigh(tab, "eat", "rest")
  name(tab, "I")
  tab.click("Look back")
  expect_dawud_proved(tab)
}

test "mistakes are kept in order, each with its reason, and outlast a reload" {
  set_time_limit(120s)
  tab = open_round(arriving_at(:dawud))
  weigh(tab, "here", "eat")
  weigh(tab, "here", "rest")
  for letter in ["A", "I"] {
    name(tab, letter)
    tab.click("Look back")
    expect not has_story(tab, :dawud)
    tab.click("Close")
    tab.click("Hear the plea again")
  }

  name(tab, "R")
  tab.click("Walk on")
  tab.reload()
  tab.click("Casebook")
  expect read(tab, ".entry header") == ["Try 1 A mistake", "Try 2 A mistake", "Try 3 A lucky guess"]
  expect read(tab, ".result")
    == ["The left pan sank, leaving A, I, S and T.", "The beam stayed level, leaving A and I."]
  expect ["left", "level"].map(tilt => spelled(tab, ".pans[data-tilt={tilt}] .glass"))
    == [["HERE", "EAT"], ["HERE", "REST"]]
  expect read(tab, ".entry > .muted") == ["Nothing was weighed.", "Nothing was weighed."]
  expect read(tab, ".named") == [
    "You named A. The false letter was I. A could still have been false.",
    "You named I. The false letter was H. The apology just before had shown I.",
    "You named R. The false letter was R.",
  ]
  expect has_story(tab, :dawud)
  expect remarks(tab) == [
    "Doubtful. It left 4 letters, too many for 1 weighing.",
    "Doubtful. It left 2 letters, too many with no weighings left.",
    "2 weighings went unspent.",
    "2 weighings went unspent.",
  ]
  expect [":first-child", ":last-child"].map(at => read(tab, "li{at} .instead").size) == [1, 0]
  expect read(tab, ".entry > .remark .instead").size == 2
}

test "a proved try can have a doubtful weighing, which is said only while Salim is on" {
  set_time_limit(120s)
  tab = open_round(arriving_at(:zaynab))
  on_arriving = load_from_button(tab)
  tab.click("Salim, your apprentice, helps")
  load_pans(tab, "", "she")
  tab.press_in(css("#strip-1"), "left")
  tab.click("Weigh")
  weigh(tab, "mind", "well")
  name(tab, "E")
  tab.click("Casebook")
  for is_on in [false, true, false] {
    if tab.is_checked("Salim helps") != is_on { tab.click("Salim helps") }
    doubt = "Doubtful. Had the right pan sunk, it would have left "
      + "A, D, G, I, L, M, N, O, R, S, T and W, too many for 2 weighings."
    expect remarks(tab) == if is_on { [doubt, sure] } else { [] }
    expect salims_loads(tab) == if is_on { on_arriving } else { [] }
    expect read(tab, ".result")
      == ["The beam stayed level, leaving E and H.", "The left pan sank, leaving E."]
    expect read(tab, ".verdict") == ["Proved by the balance"] and has_story(tab, :zaynab)
  }
}

test "a mistake names the weighing that cleared its letter, and Salim shows what was left to try" {
  set_time_limit(120s)
  tab = open_round(arriving_at(:dawud))
  weigh(tab, "sit", "eat")
  offered = load_from_button(tab)
  expect spelled(tab, ".forecast dd").sorted() == ["I", "S", "none"]
  name(tab, "E")
  tab.click("Casebook")
  expect read(tab, ".named") == ["You named E. The false letter was I. Weighing 1 had cleared E."]
  expect remarks(tab) == [sure, "1 weighing went unspent."] and salims_loads(tab) == offered
}

test "the last baker's letter isn't called heavy until she's caught" {
  set_time_limit(120s)
  tab = open_round(arriving_at(:umm_khalil))
  weigh(tab, "no", "one")
  weigh(tab, "goes", "here")
  is_caught = each(false, true)
  name(tab, if is_caught { "N" } else { "T" })
  tab.click("Casebook")
  expect read(tab, ".result") == [
    "The right pan sank, leaving E●, G○●, H○●, M○●, N○●, O○●, R○●, S○● and T○●.",
    "The beam stayed level, leaving M○●, N○● and T○●.",
  ]
  expect remarks(tab) == [
    "Doubtful. It left 9 letters. I can’t see a sure way from there.",
    "Doubtful. It left 3 letters. I can’t see a sure way from there.",
    "1 weighing went unspent.",
  ]
  expect read(tab, "li:first-child .instead").size == 1 and read(tab, ".instead").size == 1
  expect has_story(tab, :umm_khalil) == is_caught
  text = read(tab, ".leaf").join("").replace("○ may be hollow · ● may be heavy", "")
  expect text.contains("heavy") == is_caught
}

test "the slate's marks and their key go with Salim, but the casebook keeps them" {
  set_time_limit(120s)
  key = "○ may be hollow · ● may be heavy"
  tab = open_round(arriving_at(:farrukh))
  expect tab.texts(css(".slate small")) == [key] and tab.has_text(css(".chalk"), "○")
  expect tab.has_text(css(".chalk"), "●")
  tab.click("Salim, your apprentice, helps")
  expect not tab.has_text(css(".slate"), "○") and not tab.has_text(css(".slate"), "●")
  weigh(tab, "here", "home")
  name(tab, "R")
  tab.click("Look back")
  expect read(tab, ".who small") == ["On the slate: {key}"]
  expect read(tab, ".result") == ["The right pan sank, leaving E○, M●, O● and R○."]
  turn_to(tab, "Ishaq")
  expect read(tab, ".entry h4") == ["Try 1"] and read(tab, ".who small").is_empty()
}

test "Salim lists the letters that a tilt which didn't come would have left" {
  set_time_limit(120s)
  (baker, left, right, letter, said) = each(
    (
      Baker.ishaq,
      "hand",
      "did",
      "H",
      "Doubtful. Had the left pan sunk, it would have left "
        + "B, D, E, F, G, I, L, O, R, S, T, W and Y, too many for 2 weighings.",
    ),
    (
      Baker.umm_khalil,
      "no",
      "go",
      "N",
      "Doubtful. Had the beam stayed level, it would have left "
        + "E○●, H○●, M○●, O○●, R○●, S○● and T○●. I can’t see a sure way from there.",
    ),
  )

  tab = open_round(arriving_at(baker))
  weigh(tab, left, right)
  name(tab, letter)
  tab.click("Look back")
  expect remarks(tab) == [said, "2 weighings went unspent."]
}

test "the casebook begins empty, leaves the pans alone, and goes with the round" {
  set_time_limit(120s)
  tab = begin_morning_one()
  weigh(tab, "father", "never")
  load_pans(tab, "my", "me")
  saved = tab.stored(:local, "bakers-words")
  tab.click("Casebook")
  expect_empty(tab)
  if each(true, false) { tab.click("Close") } else { tab.press("escape") }
  expect spelled(tab, ".pan .glass") == ["MY", "ME"] and tab.is_visible("4 weighings left")
  expect tab.stored(:local, "bakers-words") == saved
  name(tab, "C")
  tab.click("Walk on")
  tab.click("Casebook")
  expect read(tab, "[role=tab]") == ["Yusuf"] and read(tab, ".entry h4") == ["Try 1"]
  tab.click("Close")
  leave_round(tab)
  tab.type("Morning no.", "1")
  tab.click("Begin the round")
  tab.click("Casebook")
  expect_empty(tab)
}

test "an open casebook follows another tab's tries, and closes when it leaves the round" {
  set_time_limit(120s)
  reader = begin_morning_one()
  player = open_tab("/")
  reader.click("Casebook")
  weigh(player, "father", "never")
  expect_empty(reader)
  name(player, "F")
  expect read(reader, ".entry header") == ["Try 1 A mistake"]
  leave_round(player)
  player.click("Begin the round")
  expect reader.is_visible("Stall 1 of 7") and reader.count(css("dialog")) == 0
}

// The page wrote this before it had a casebook.
const older_save = `{"round":{"seed":1,"catches":[`
  + `{"letter":67,"weighings":3,"is_certain":true,"apologies":0},`
  + `{"letter":69,"weighings":0,"is_certain":false,"apologies":0},`
  + `{"letter":69,"weighings":2,"is_certain":true,"apologies":0},`
  + `{"letter":72,"weighings":3,"is_certain":true,"apologies":0},`
  + `{"letter":82,"weighings":4,"is_certain":true,"apologies":0}],`
  + `"visit":{"apologies":0,"earlier_weighings":0,"loads":[["counter","left","right","counter"]],`
  + `"crossed_out":[]}},"has_apprentice":true,"has_sound":false}`

fn reopen_older_save() -> BrowserTab {
  tab = open_tab("/")
  tab.store(:local, "bakers-words", older_save)
  tab.reload()
  tab
}

test "an older save has its stories and letters, and keeps the try that it was saved in" {
  set_time_limit(120s)
  tab = reopen_older_save()
  expect tab.texts(css(".seal")).join("") == "CEEHR"
  tab.click("Casebook")
  expect read(tab, "[role=tab]") == ["Yusuf", "Maryam", "Zaynab", "Ishaq", "Farrukh"]
  for baker in Baker.all[..5] {
    turn_to(tab, baker.called)
    expect read(tab, ".story h4") == ["The {Char("CEEHR"[Int(baker)])} is hollow."]
    expect has_story(tab, baker) and read(tab, ".entry").is_empty()
    expect read(tab, ".unkept")
      == ["Try 1 came before the casebook, so its weighings weren’t kept."]
  }

  tab.click("Close")
  weigh(tab, "eat", "rest")
  name(tab, "I")
  tab.click("Casebook")
  expect_dawud_proved(tab)
  tab.click("Close")
  tab.click("Walk on")
  name(tab, "N")
  tab.click("Close the ledger")
  expect tab.is_visible("5 of 7 proved by the balance, with 14 weighings and 0 apologies.")
}

test "an older save's mistakes at the present stall are said not to have been kept" {
  set_time_limit(120s)
  tab = open_round(without_casebook(Round { ..arriving_at(:dawud), visit: Visit { apologies: 2 } }))
  tab.click("Casebook")
  expect read(tab, ".unkept")
    == ["Tries 1 and 2 came before the casebook, so their weighings weren’t kept."]
  expect read(tab, ".entry").is_empty() and not has_story(tab, :dawud)
}

test "on the last screen a lucky catch is called so, and each baker opens their own part" {
  set_time_limit(120s)
  var round = played(arriving_at(:dawud), [], 'I')
  round.move_on()
  tab = open_round(played(round, [], 'N'))
  tab.click("Close the ledger")
  expect tab.texts(css(".bakers li"))[5] == "I Dawud lucky"
  for baker in [Baker.dawud, Baker.yusuf] {
    tab.click(css(".bakers li:nth-child({Int(baker) + 1}) button"))
    expect read(tab, "h3") == [baker.called] and has_story(tab, baker)
    tab.click("Close")
  }

  tab.click("Walk another morning")
  tab.click("Leave it")
  tab.click("Begin the round")
  tab.click("Casebook")
  expect_empty(tab)
}

// The inspector has just made the last of this many mistakes at Dawud's. It's the shortest, so it's
// easily pushed out of sight as Salim's remarks on the others come in.
fn after_mistakes(count: Int) -> Round {
  var round = arriving_at(:dawud)
  for apologies in 0..count {
    round.move_on()
    wrong = if answer_at(1, :dawud, apologies: apologies) == 'A' { u8('E') } else { u8('A') }
    loads: List<Str> = if apologies == count - 1 {
      []
    } else {
      ["here against eat", "here against rest"]
    }

    round = played(round, loads, wrong)
  }

  round
}

test "looking back shows the try that has just ended, however many came before it" {
  set_time_limit(120s)
  count = each(1, 2, 3, 300)

  // The third is made a catch, so that a story follows it.
  var round = after_mistakes(count)
  if count == 3 { round.visit.named = 'R' }
  tab = open_round(round)
  (width, height) = each((360, 640), (1280, 800))
  tab.resize(width, height)
  tab.click("Look back")
  wait(2s)
  heading = css("#try-{count}")
  (leaf, found) = (tab.bounding_box(css(".leaf")), tab.bounding_box(heading))
  reach = if count == 1 { leaf.height / 2.0 } else { 60.0 }
  expect tab.is_focused(heading) and leaf.y <= found.y <= leaf.y + reach
  expect read(tab, ".entry").size < 10
}

test "the keyboard opens the casebook, turns its parts, and comes back to where it was" {
  set_time_limit(120s)
  tab = open_round(after_mistakes(1))
  opener = each("Casebook", "Look back")
  tab.press_in(css("button", text: opener), "enter")
  expect tab.count(css(".casebook :focus")) == 1
  tab.press_in(css("[aria-selected=true]"), "left")
  expect read(tab, "h3") == ["Farrukh"]
  tab.press("tab")
  expect tab.is_focused(css(".leaf"))
  tab.press("escape")
  expect tab.is_focused(css("button", text: opener))
}

test "the rules mention the casebook" {
  tab = begin_morning_one()
  tab.click("Rules")
  expect tab.has_text(css("dialog"), "The casebook keeps every try of the morning")
}

test "on a phone, the top bar and the casebook fit, even with a heap of long words" {
  set_time_limit(120s)
  all_the_words = "my father left me these weights and I have never had a against "
    + "complaint I polish them every night come see how they shine"
  tab = open_round(played(Round { seed: 99_999 }, [all_the_words], 'F'))
  tab.resize(each(320, 360), 640)
  expect not tab.overflows_horizontally(css(".top-bar"))
  tab.click("Casebook")
  wait(1s)
  expect tab.count(css(".entry li > .pans .glass")) == 23
  for side in ["left", "right"] {
    (dish, weight) =
      (tab.bounding_box(css("li > .pans .dish.{side}")), tab.bounding_box(css(".weight.{side}")))
    expect weight.y >= dish.y + dish.height - 1.0 and (weight.x - dish.x).abs() < 1.0
  }

  for selector in [".casebook", ".cover", ".leaf", ".entry li > .pans"] {
    expect not tab.overflows_horizontally(css(selector))
  }
}
