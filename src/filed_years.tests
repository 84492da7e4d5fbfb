// When a year can be filed, and what that does to its dates and its neighbors'.
import keys
import tasks
import time { Date }
import server/scenarios { move_clock }
import ./rules/days { Month }
import ./sample_city { add_city }
import ./scene { expect_refused, file_year, read_report, set_policy, with_server }

with scenarios
with Keys, KeyChecks = scene.fake_keys()

fn dates_of(year: Int) -> Text {
  report = read_report(year)
  "{report.text_at("first_day")} to {report.text_at("last_day")}"
}

test "a year can be filed from the day after its last" {
  with_server(() => {
    _ = set_policy(90, 60, month: 4)
    move_clock(24h * 30)
    expect read_report(2026).text_at("as_of") == "2027-03-31"
    expect_refused(file_year(2026), 409, "year_not_over")
    move_clock(24h)
    expect file_year(2026).status() == 201
  })
}

test "a filed year keeps its dates, and its neighbors are short or long" {
  with_server(() => {
    _ = add_city()
    _ = file_year(2025)
    _ = set_policy(60, 30, month: 10)
    expect dates_of(2025) == "2025-07-01 to 2026-06-30"
    expect dates_of(2024) == "2024-10-01 to 2025-06-30"
    expect dates_of(2026) == "2026-07-01 to 2027-09-30"
    expect read_report(2026).int_at("exit_after_days") == 60

    _ = set_policy(60, 30, month: 1)
    expect dates_of(2026) == "2026-07-01 to 2026-12-31"
    expect read_report(2026).json_at("city.hours") == "0.00"
    filed = file_year(2026)
    expect filed.status() == 201 and filed.int_at("filing") == 1

    _ = set_policy(60, 30, month: 7)
    expect dates_of(2027) == "2027-01-01 to 2028-06-30"
  })
}

test "the years still meet when filings and changes of month arrive at once" (months: [Month; 4]) {
  with_server(() => {
    years = [2022, 2024, 2023, 2021]
    statuses = tasks.map_index(8, max_tasks: 8, i => {
      if i % 2 == 0 {
        file_year(years[i / 2]).status()
      } else {
        set_policy(90, 60, months[i / 2]).status()
      }
    })

    expect statuses == [201, 200, 201, 200, 201, 200, 201, 200]

    for year in 2020..=2025 {
      last = Date.parse(read_report(year).text_at("last_day")) else panic("it's a date")
      expect read_report(year + 1).text_at("first_day")
        == "{Date.from_day_number(last.day_number() + 1)}"
    }
  })
}
