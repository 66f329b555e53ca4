import test_tabs { open_tab }
import ./lettering { Lettering }
import ./pages { NarrowLettering, pick, texts }

with test_tabs, Lettering = NarrowLettering {}

test "a home shows its figures and its readings, newest first" {
  tab = open_tab("/")
  pick(tab, "Barbosa: Faded")
  expect texts(tab, ".whereabouts") == ["Rua dos Ipês, 30 · fed by CTO Ipês"]
  expect texts(tab, ".figures dd") == ["−23.1 dBm", "−20.1 dBm", "−3.0 dB"]
  expect texts(tab, ".history .level") == ["−23.1 dBm", "−21.4 dBm", "−20.2 dBm", "−20.1 dBm"]
  expect texts(tab, ".history .outcome") == ["−3.0 dB", "−1.3 dB", "−0.1 dB", "Baseline"]
  tab.press("escape")
  expect texts(tab, "#point-panel").is_empty() and tab.is_focused("Barbosa: Faded")
}

test "a repair upstream is in a home's history, and its baseline starts again there" {
  tab = open_tab("/")
  tab.press_in("Vieira: No recent reading", "enter")
  expect texts(tab, ".history :is(.outcome, .repair)")
    == ["−0.1 dB", "Baseline", "Repaired the cable into CTO Buritis", "−2.8 dB", "Baseline"]
}

test "a home that was never measured has no figures, and leads to its box" {
  tab = open_tab("/")
  pick(tab, "Esteves: Never measured")
  expect texts(tab, "#point-panel :is(.figures, .chart)").is_empty()
  tab.click("CTO Ipês")
  expect texts(tab, "#point-panel h2") == ["CTO Ipês"]
}
