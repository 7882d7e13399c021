import csv
import test_tabs { TestFile, css }
import ../driver { open_at, open_on, rehearse, sign }
import ../rules/ceremony { Ceremony }
import ../rules/helpers { at_step, card_1, card_2, card_3, finish, go_to, report, report_trouble }
import ../rules/plan { Plan }
import ../rules/rehearsal { sample_plan }

with test_tabs

test "a card's line and its table tell the same story" {
  tab = open_at(:write_share(card_2))
  tab.click("Custody")
  line = `[aria-label="Where Card 1 has been"]`
  expect tab.texts(css("{line} .caption")) == [
    "Safe · 51403",
    "Table · 51403",
    "Amara Okafor",
    "In the machine",
    "Amara Okafor",
    "Amara Okafor · 70001",
  ]

  expect tab.texts(css("{line} .sealed"))
    == ["Safe · 51403", "Table · 51403", "Amara Okafor · 70001"]
  expect tab.count(css("{line} .at-person")) == 3

  // Fourteen steps are done. The card left the safe at the eighth, and was sealed at the twelfth.
  for (bar, width) in [
    ("{line} > :first-child", 8),
    ("{line} > :last-child", 3),
    (".run:last-child", 7),
  ] {
    expect tab.attribute(css(bar), "style")?.replace(";", "") == "flex-grow: {width}"
  }

  expect tab.texts(css(".run")) == ["Opening", "The equipment", "The cards"]
  tab.click("Card 2")
  expect tab.texts(css("td:nth-child(1)"))
    == ["Before the ceremony", "13. Check the seal on Card 2", "14. Unseal Card 2"]
  expect tab.texts(css("td:nth-child(5)")).last() == "Ben Lindqvist, Grace Tan, Hugo Silva"
  tab.type("Object or bag", "Bag 51529")
  expect tab.texts(css("td:nth-child(3)")) == ["In the safe", "On the table", "In the evidence box"]

  tab.click("Download all as CSV")
  expect tab.downloads()[0].text().contains("With Ben Lindqvist,Exposed,Unseal Card 2")
}

test "a look at the records keeps a step's confirmations" {
  tab = rehearse()
  sign(tab)
  tab.click("Custody")
  expect tab.count(css(".track .stay")) == 10 and not tab.is_visible("Tick this step")
  tab.click("Script")
  expect not tab.is_disabled("Tick this step")
}

test "the spreadsheet says that it's UTF-8, so that Excel doesn't garble a name with an accent" {
  tab = rehearse()
  tab.click("Custody")
  tab.click("Download all as CSV")
  expect tab.downloads()[0].body.starts_with("\u{feff}Object,Step,")
}

fn spreadsheet(is_rehearsal: Bool) -> TestFile {
  tab = open_at(:close, plan: Plan { ..sample_plan, is_rehearsal })
  tab.click("Custody")
  tab.click("Download all as CSV")
  file = copy tab.downloads().last() else panic("nothing was downloaded")
  tab.close()
  file
}

test "a rehearsal's spreadsheet says so in its name and on every row, and a real one doesn't" {
  set_time_limit(120s)
  (real, practice) = (spreadsheet(false), spreadsheet(true))
  expect (real.name, practice.name) == ("custody.csv", "rehearsal-custody.csv")
  expect real.text().contains("Object,Step,Time,Where,State,What happened,Confirmed by\r\n")
  (real_rows, practice_rows) = (csv.rows(real.text(), ','), csv.rows(practice.text(), ','))
  expect practice_rows.size == real_rows.size and real_rows.all(row => row.size == 7)
  for at, row in practice_rows {
    expect row[0] == real_rows[at][0] and row[3..] == real_rows[at][3..] + ["Rehearsal"]
  }
}

// Card 1 goes missing after step 12, and Card 3 is carried off later.
fn unlucky() -> Ceremony {
  var ceremony = at_step(:check_seal(card_2))
  report_trouble(edit ceremony, card_1, :missing)
  go_to(edit ceremony, :write_share(card_3))
  report(edit ceremony, :left("Chen Wei", true))
  finish(edit ceremony)
  ceremony
}

test "the chart marks a card from when it went missing or was carried off" {
  set_time_limit(120s)
  tab = open_on(unlucky())
  tab.click("Custody")
  last_good = css(`[aria-label="Where Card 1 has been"] > :nth-last-child(2)`)
  expect tab.attribute(last_good, "aria-label") == "With Amara Okafor. In bag 70001."
  expect tab.texts(css(".track .missing")) == ["Missing · Amara Okafor · 70001"]
  expect tab.texts(css(".track .struck")) == ["Struck · Chen Wei"]
  expect tab.attribute(css(".track .struck"), "aria-label") == "Struck · With Chen Wei. Exposed."
}

test "each of the chart's headings shows whole, or not at all" {
  set_time_limit(120s)
  tab = open_on(unlucky())
  tab.resize(each(360, 1400), 900)
  tab.click("Custody")
  var whole = 0, hidden = 0
  for nth in 1..=tab.count(css(".run")) {
    frame = tab.bounding_box(css(".run:nth-child({nth})"))
    words = css(".run:nth-child({nth}) span")
    box = tab.bounding_box(words)
    if box.y >= frame.y + frame.height {
      hidden += 1
    } else {
      expect box.x + box.width <= frame.x + frame.width and not tab.overflows_horizontally(words)
      whole += 1
    }
  }

  expect whole >= 5 and hidden >= 1
}
