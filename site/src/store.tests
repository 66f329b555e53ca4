import json
import test_tabs { css, open_tab, role, wait }
import ./rules/fixtures {
  east_west_baselines, east_west_network, east_west_today, lettered_baselines, measure,
}
import ./views/lettering { Lettering }
import ./views/pages {
  NarrowLettering, download_backup, fill_reading, log_reading, open_with, open_with_text, pick,
  pick_from_menu, texts,
}

with test_tabs, Lettering = NarrowLettering {}

test "an erased reading stops counting, until Undo brings it back" {
  tab = open_tab("/")
  pick(tab, "Rocha: Faded")
  tab.click("Erase the reading at Rocha of Feb 23, 2027")
  expect tab.is_visible("Rocha: No recent reading")
  tab.click("Undo")
  expect tab.is_visible("Rocha: Faded") and tab.is_disabled("Undo")
  tab.click("Redo")
  expect tab.is_visible("Rocha: No recent reading")
}

test "Undo takes back the last 50 changes, and no more" {
  set_time_limit(120s)
  tab = open_with(lettered_baselines())
  for _ in 0..51 { log_reading(tab, "A", "24") }
  for _ in 0..50 { tab.click("Undo") }
  expect tab.is_disabled("Undo")
  tab.click(role(:tab, "Log"))
  expect tab.count(css("tbody tr")) == 10
}

test "a reload keeps a reading, and forgets how to undo it" {
  tab = open_with(lettered_baselines())
  log_reading(tab, "A", "24")
  expect not tab.is_disabled("Undo")
  tab.reload()
  expect tab.is_visible("A: Faded") and tab.is_disabled("Undo")
}

test "two tabs keep each other's readings, and neither can undo the other's" {
  (first, second) = (open_tab("/"), open_tab("/"))
  fill_reading(second, "Cardoso", "25")
  log_reading(first, "Lima", "25")
  second.click("Save")
  expect first.is_visible("Lima: Faded") and first.is_visible("Cardoso: Faded")
  expect first.is_disabled("Undo")
  second.click("Undo")
  expect first.is_visible("Lima: Faded") and first.is_visible("Cardoso: No recent reading")
}

test "a reading ages while the page is left open" {
  var old_news = east_west_baselines()
  measure(edit old_news, "Ana", 30, -25)
  tab = open_with(old_news)
  expect tab.is_visible("Ana: Faded")
  wait(16h)
  expect texts(tab, ".reason")
    == ["It had faded when it was last read, and no repair has been logged."]
}

test "a reading that couldn't be saved isn't reported as logged" {
  tab = open_tab("/")
  is_full = each(false, true)
  tab.set_storage_full(is_full)
  log_reading(tab, "Lima", "25")
  expect tab.is_visible("Reading logged.") == not is_full
  expect tab.screen().contains("Your changes couldn't be saved") == is_full
}

test "Undo in a tab that couldn't save keeps what another tab has saved since" {
  behind = open_with(east_west_baselines())
  other = open_tab("/")
  behind.set_storage_full(true)
  log_reading(behind, "Ana", "25")
  behind.set_storage_full(false)
  log_reading(other, "Caio", "25")
  behind.click("Undo")
  other.reload()
  expect texts(other, ".marker.faded .name") == ["Caio"]
}

type Saving = log | undo | redo | start_afresh

test "no way of saving writes over a reading that the tab hasn't seen" {
  behind = open_with(east_west_baselines())
  other = open_tab("/")
  behind.set_storage_full(true)
  for name in ["Ana", "Bia", "Davi"] { log_reading(behind, name, "25") }
  behind.click("Undo")
  behind.set_storage_full(false)
  log_reading(other, "Caio", "25")

  match Saving.all[each(0..Saving.all.size)] {
    :log => log_reading(behind, "Eva", "25")
    :undo => behind.click("Undo")
    :redo => behind.click("Redo")
    :start_afresh => {
      pick_from_menu(behind, "Start an empty network")
      behind.click("Start empty")
    }
  }

  other.reload()
  expect texts(other, ".marker.faded .name") == ["Caio"]
  expect behind.screen().contains("Your changes couldn't be saved")
}

test "Erase takes the right reading from a saved log in which two share an id" {
  tab = open_with_text(
    json.encode(east_west_today(["Ana"])).replace(`"id":9,"point"`, `"id":1,"point"`)
  )
  pick(tab, "Ana: Faded")
  tab.click("Erase the reading at Ana of Mar 1, 2027")
  expect tab.is_visible("Ana: No recent reading") and tab.is_visible("Trunk: No recent reading")
}

const visited: List<Text> = ["Ana", "Bia", "Davi"]
type SmallId = Int where 1 <= it <= 3

test "whatever ids were saved, each entry stays itself, and the log can be backed up" (
  ids: [SmallId; 3],
  erased: SmallId,
) {
  var saved = east_west_network()
  for name in visited { measure(edit saved, name, 0, -20) }
  var text = json.encode(saved)
  for i, entry in saved.entries {
    text = text.replace("{entry.id},\"point\":{entry.point}", "{ids[i]},\"point\":{entry.point}")
  }

  name = visited[erased - 1]
  tab = open_with_text(text)
  pick(tab, "{name}: Baseline only")
  tab.click("Erase the reading at {name} of Mar 1, 2027")
  expect texts(tab, ".marker.baseline_only .name") == visited.filter(other => other != name)

  expect json.try_decode<Logbook>(download_backup(tab))?.has_distinct_ids() == true
}
