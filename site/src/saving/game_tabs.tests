// Tabs that share the player's own game.
import random
import test_tabs { BrowserTab, css, open_tab, role, wait }
import ../cast { Character }
import ../rules/game { Move, Phase, replay }
import ../rules/situation { Care, Situation }
import ../test_helpers/page_steps { confirm_start_over, give, move_on, open_after }
import ../test_helpers/pretend_players { kind_move, moves_until, teaching_move }
import ../test_helpers/stored_saves { game_text, saved_moves }
import ../words { room_text }

with test_tabs

test "two tabs take turns at one game" {
  (one, other) = (open_tab("/"), open_tab("/"))
  one.click("Feed")
  expect other.is_disabled("Play")
  other.click("Next")
  other.click("Play")
  expect one.texts(css(".outcomes span")) == ["You played with Argyle, who was restless."]
}

// Each sock's situation, as the stage shows it.
fn on_stage(tab: BrowserTab) -> List<Text> {
  room = tab.attribute(css(".stage"), "aria-label") else ""
  Character.all.map(who => {
    face = tab.attribute(css(".stage [data-sock={who.name}]"), "data-face") else ""
    is_rumbling = tab.count(css(".stage [data-sock={who.name}] .rumble")) > 0
    "{face} {is_rumbling} {room}"
  })
}

fn as_staged(situation: Situation) -> Text {
  "{situation.signal.name} {situation.is_rumbling} The laundry room. {room_text(situation)}"
}

type Step = press(Care) | go_on | change_scene | pause | reload

fn random_step(edit rng: random.Rng) -> Step {
  match rng.below(10) {
    0..=2 => :press(Care.all[rng.below(Care.all.size)])
    3..=6 => :go_on
    7 => :change_scene
    8 => :pause
    else => :reload
  }
}

test "two tabs record each press once, with what was on show, however they take turns" {
  set_time_limit(120s)

  // It's the last hour of day 4, so that a few steps reach make-believe and the next morning.
  evening = moves_until(4, :bedtime, kind_move)
  tabs = [open_after(evening[..evening.size - 2]), open_tab("/")]
  var rng = random.new(each(1, 2, 3))
  for _ in 0..60 {
    tab = tabs[rng.below(2)]
    step = random_step(edit rng)
    before = replay(saved_moves(tab)).family.memories
    shown = on_stage(tab)
    can_care = tab.count(css(".cares button:not([disabled])")) > 0
    match step {
      :press(care) => tab.press("{Int(care) + 1}")
      :go_on => move_on(tab)
      :change_scene => if tab.is_visible(role(:checkbox, "Cat")) {
        tab.click(role(:checkbox, "Cat"))
      }
      :pause => wait(1.2s)
      :reload => tab.reload()
    }

    after = replay(saved_moves(tab)).family.memories
    if can_care and step is :press(care) {
      for generation, own in after { expect own[..own.size - 1] == before[generation] }
      expect after.map(own => as_staged(own[own.size - 1].example.situation)) == shown
      expect after[0].last()?.example.care == care
    } else {
      expect after == before
    }

    for either in tabs {
      expect either.texts(css(".readiness button")) == ["{after[0].size} memories"]
      expect either.texts(css(".clock")) == tab.texts(css(".clock"))
    }
  }

  expect replay(saved_moves(tabs[0])).day > 4
}

test "care from another tab in the last second is the only example of that moment" {
  (slow, quick) = (open_tab("/"), open_tab("/"))
  give(slow, ["Feed"])
  wait(19.5s)
  give(quick, ["Play"])
  wait(5s)
  expect saved_moves(slow) == [:care(:feed), :go_on, :care(:play), :go_on]
}

test "starting over in the middle of another tab's round leaves nothing of it" {
  (playing, washing) = (open_after(moves_until(4, :asking, kind_move)), open_tab("/"))
  playing.click("Feed")
  playing.click(role(:tab, "Tuft"))
  playing.click("6 memories")
  confirm_start_over(washing)
  wait(5s)
  expect playing.is_visible("Nothing has happened yet.")
  playing.click("Close")
  playing.click("Cuddle")
  expect saved_moves(washing) == [:care(:cuddle)] and washing.is_visible("1 memory")
}

test "a tab that's behind doesn't save its old game over a newer one" {
  tab = open_tab("/")
  give(tab, ["Feed"])
  newer = moves_until(4, :watching, kind_move)
  tab.store(:unsent, "game", game_text(newer), is_heard: false)
  if each(true, false) { tab.click("Play") } else { wait(21s) }
  expect saved_moves(tab) == newer
  expect tab.texts(css(".clock, .prompt h2")) == ["Day 4 · Sunrise", "Just right."]
}

test "wherever a tab was left, its next press only brings it up to date" {
  won = moves_until(6, :asking, teaching_move)
  (day, phase, press) = each(
    (2, Phase.adopting, "Start the day"),
    (2, Phase.asking, "Feed"),
    (2, Phase.asking, "Call the sitter"),
    (2, Phase.watching, "Next"),
    (2, Phase.bedtime, "Feed"),
    (2, Phase.bedtime, "Lights out"),
    (2, Phase.pretending, "Next"),
    (5, Phase.celebrating, "Keep playing"),
  )
  left = moves_until(day, phase, teaching_move)
  tab = open_after(left)

  // The other tab has played on, or started over, or got just as far with a different family.
  newer = each(won, List<Move>(), [Move.care(:nothing)] + left[1..])
  tab.store(:unsent, "game", game_text(newer), is_heard: false)
  tab.click(press)
  expect saved_moves(tab) == newer
  expect tab.screen() == open_tab("/").screen()
}

// This takes a few seconds, and several minutes if each move has the whole game replayed.
test "a second tab keeps up with a long game" {
  set_time_limit(60s)
  played = moves_until(100, :bedtime, kind_move)
  tab = open_after(played[..played.size - 200])
  for count in played.size - 200..=played.size {
    tab.store(:unsent, "game", game_text(played[..count]))
  }

  expect tab.texts(css(".clock, .readiness button")) == ["Day 100 · Make-believe", "600 memories"]
}
