import test_tabs { css, role, wait }
import ./page_helpers { color_of, mood_shown, open_fair, point_to, soap_percent, start_ride }
import ./ride/helpers { open_water }

with test_tabs

test "the number keys choose the tools" {
  set_time_limit(120s)
  tab = start_ride(:morning)
  for (key, label) in [("2", "Pop"), ("3", "Rewet"), ("1", "Blow")] {
    tab.press(key)
    expect tab.attribute(css(".tools [aria-pressed=true]"), "aria-label") == label
  }
}

test "a child can be rescued with the keyboard alone" {
  set_time_limit(120s)
  tab = open_fair()
  tab.press_in("Lantern finale", "enter")
  wait(11s)
  expect tab.texts(css(".mood"))[3] == "Outside"
  tab.press("n")
  tab.press("space")
  wait(2s)
  expect tab.texts(css(".mood"))[3] == "Cozy"
}

test "N and Space leave a child who was pushed to the rim in a cell" {
  set_time_limit(180s)
  tab = start_ride(:evening, raft: 3)
  wait(12s)
  for seconds_to_next in [3, 6, 3, 6, 3] {
    tab.press("n")
    tab.key_down("space")
    wait(2.75s)
    tab.key_up("space")
    wait(1s * seconds_to_next - 2.75s)
  }

  tab.press("n")
  tab.press("space")
  expect mood_shown(tab, "Hana") != "Outside"
  expect tab.texts(role(:status)).all(advice => advice.is_empty())
}

test "Space says why it does nothing before the player has aimed" {
  set_time_limit(120s)
  tab = open_fair()
  tab.press_in("Morning paddle", "enter")
  tab.press("space")
  expect tab.texts(role(:status)) == ["Aim with the arrow keys first."] and soap_percent(tab) == 100
}

test "an arrow aims even if it's let go before the next frame" {
  set_time_limit(120s)
  tab = open_fair()
  tab.press_in("Morning paddle", "enter")
  tab.press("right")
  tab.press("space")
  expect soap_percent(tab) == 86
}

test "N and then Space blows a bubble, even if Mute had the focus" {
  set_time_limit(120s)
  tab = start_ride(:morning)
  wait(1.5s)
  tab.click("Mute")
  tab.press("n")
  tab.press("space")
  expect soap_percent(tab) == 86 and tab.attribute("Mute", "aria-pressed") == "true"
}

test "Space uses the tool after any key that aims, and N works whatever has the focus" {
  set_time_limit(240s)
  on_pool = ["n", "left", "right", "up", "down"].map(key => ("The pool", key))
  elsewhere = ["Mute", "Pause", "Blow", "Pop", "Rewet"].map(control => (control, "n"))
  (control, key) = each(on_pool + elsewhere)
  tab = start_ride(:morning)
  wait(1.25s)
  tab.focus(control)
  tab.press(key)
  tab.press("space")
  expect soap_percent(tab) == 86
}

test "the arrows move the aim while they're held, and stop when the pool loses the focus" {
  set_time_limit(120s)
  tab = start_ride(:morning)
  tab.click("Rewet")
  tab.key_down("right")
  expect color_of(tab, Vector { x: 345.0 }).a == 0
  wait(2s)

  // The aim stops at the rim, and the sponge reaches over it.
  expect color_of(tab, Vector { x: 345.0 }).a > 0
  tab.key_up("right")
  tab.key_down("left")
  tab.focus("Pause")
  wait(1s)
  expect color_of(tab, Vector { x: 345.0 }).a > 0
}

test "each arrow moves the aim its own way" {
  set_time_limit(120s)
  (key, way) =
    each(("up", Vector { y: -1.0 }), ("down", Vector { y: 1.0 }), ("left", Vector { x: -1.0 }))
  tab = start_ride(:morning)
  point_to(tab, Vector {})
  tab.press("3")
  tab.key_down(key)
  wait(1.5s)

  // This is beside the gate, where the queue can't be taken for the sponge.
  point = way * 320.0 + Vector { x: 20.0 }
  expect color_of(tab, point).a > 0 and color_of(tab, point * -1.0).a == 0
}

test "no time passes during a pause, and the same key ends it" {
  set_time_limit(120s)
  tab = start_ride(:morning)
  wait(3.5s)
  tab.press("p")
  expect tab.is_visible("Paused")
  wait(5s)
  tab.press("p")
  expect not tab.is_visible("Paused") and tab.is_focused("The pool")
  expect tab.texts(css(".seconds")) == ["23 s", "24 s"]
  wait(1s)
  expect tab.texts(css(".seconds")) == ["22 s", "23 s"]
}

test "a pause lets go of a bubble that's being blown" {
  set_time_limit(120s)
  tab = start_ride(:morning)
  point_to(tab, open_water)
  tab.key_down("space")
  tab.press("p")
  tab.click("Carry on")
  wait(2s)
  expect soap_percent(tab) == 94
}

test "the sound can be muted by key or by button, and that's remembered" {
  set_time_limit(120s)
  tab = start_ride(:morning)
  tab.press("m")
  tab.reload()
  tab.click("Morning paddle")
  expect tab.attribute("Mute", "aria-pressed") == "true"
  tab.click("Mute")
  expect tab.attribute("Mute", "aria-pressed") == "false"
}

test "M mutes during a pause, which goes on, and that's remembered" {
  set_time_limit(120s)
  tab = start_ride(:morning)
  tab.press("p")
  tab.press("m")
  expect tab.is_visible("Paused")
  tab.press("p")
  expect not tab.is_visible("Paused") and tab.attribute("Mute", "aria-pressed") == "true"
  tab.reload()
  tab.click("Morning paddle")
  expect tab.attribute("Mute", "aria-pressed") == "true"
}

test "during a pause, two presses of M leave the sound as it was, and holding it is one press" {
  set_time_limit(120s)
  tab = start_ride(:morning)
  tab.press("p")
  tab.press("m")
  tab.press("m")
  tab.press("p")
  expect tab.attribute("Mute", "aria-pressed") == "false"
  tab.press("p")
  tab.key_down("m")
  for _ in 0..3 { tab.key_repeat("m") }
  tab.key_up("m")
  tab.press("p")
  expect tab.attribute("Mute", "aria-pressed") == "true"
}

// Whether the ride is still paused, and whether Mute is then on. A new key needs a row here.
table after_key_in_pause(action: Action) -> (Bool, Str) {
  :choose(_)    => (true, "false")
  :aim_at_child => (true, "false")
  :mute         => (true, "true")
  :pause        => (false, "false")
}

test "each key that the pause lists does its job there or waits for the ride, whatever has the focus" {
  set_time_limit(300s)
  command = commands[each(0..commands.size)]
  tab = start_ride(:morning)
  tab.click("Pop")
  wait(1.25s)
  tab.press("p")
  tab.press_in(each("Carry on", "Leave this ride"), command.keys)
  (is_paused, is_muted) = after_key_in_pause(command.id)
  expect tab.is_visible("Paused") == is_paused
  if is_paused { tab.click("Carry on") }
  expect tab.attribute("Mute", "aria-pressed") == is_muted
  expect tab.attribute(css(".tools [aria-pressed=true]"), "aria-label") == "Pop"
}

test "M works in How to play too, which has the same list of keys" {
  set_time_limit(120s)
  tab = open_fair()
  tab.click("How to play")
  tab.press("m")
  tab.click("Got it")
  tab.click("Morning paddle")
  expect tab.attribute("Mute", "aria-pressed") == "true"
}
