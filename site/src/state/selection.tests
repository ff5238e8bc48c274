import test_tabs { BrowserTab, wait }
import ../playing { clear_save, expect_no_surprise, open_game, type_keys }

with test_tabs

type Control = wait_button | down_key | lift_button | enter_key

fn work(tab: BrowserTab, control: Control) {
  match control {
    :wait_button => {
      wait(600ms)
      tab.click("Let it in")
    }
    :down_key => tab.press("down")
    :lift_button => if tab.is_enabled("Lift") { tab.click("Lift") }
    :enter_key => tab.press("enter")
  }
}

// The chains are nothing, no word, a word, and a word that wins back what a shut pump costs.
test "a wave that the player lets in does just what was forecast" {
  set_time_limit(2m)
  tab = open_game()
  tab.resize(390, 600)
  for control in Control.all {
    for keys in ["1", "fac", "face", "9oasis"] {
      clear_save(tab)
      tab.press("escape")
      type_keys(tab, keys)
      expect_no_surprise(tab, () => work(tab, control))
      if tab.is_visible("24 waves left") { expect_no_surprise(tab, () => work(tab, control)) }
      should_land = control is :wait_button | :down_key or keys is "face" | "9oasis"
      expect tab.is_visible(if should_land { "23 waves left" } else { "24 waves left" })
    }
  }
}
