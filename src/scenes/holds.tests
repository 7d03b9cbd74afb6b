// Lines that are held back for changing often.
import server/scenarios { write_file }
import ../main {
  contents_of, output_of, rewrite, settings, with_a_held_line, with_a_rewrite_pending,
}

with scenarios

test "a line that keeps changing goes out after a week, or on request" {
  is_in_a_hurry = each(false, true)
  with_a_held_line(() => {
    expect output_of("order")
      == ["No new orders or notices", "Held back for changing often: 1 line"]
    if not is_in_a_hurry { scenarios.move_clock(scenarios.day * 7) }
    command = if is_in_a_hurry { "order --no-hold" } else { "order" }
    expect output_of(command)[0] == "Order 3 to nordord: 9 words, 13.50 SEK"
    expect output_of("order") == ["No new orders or notices"]
  })
}

test "a line isn't reported as held back by a run that sends its wording for another line" {
  with_a_held_line(() => {
    twin = "gate2,Ingen får gå in i borgen efter mörkrets inbrott.,Vakt"
    write_file("lines.csv", "{contents_of("lines.csv")}\n{twin}")
    expect output_of("order") == [
      "Order 3 to nordord: 9 words, 13.50 SEK",
      "Wrote outbox/nordord/order-0003-de.csv",
      "Wrote outbox/nordord/order-0003-estimate.txt",
    ]
  })
}

test "a line that's away in one language is still held back from a new one" {
  with_a_held_line(() => {
    _ = output_of("order --no-hold")
    write_file("settings.json", settings.replace(`"de": 1.5`, `"de": 1.5, "fr": 1.5`))
    expect output_of("order") == [
      "No new orders or notices",
      "Waiting for nordord's minimum: 2 words, 7.00 SEK short",
      "Held back for changing often: 1 line",
    ]
  })
}

test "status counts a line as held until the day that it's released" {
  with_a_held_line(() => {
    scenarios.move_clock(scenarios.day * 6)
    expect output_of("status")[1] == "de               0     1     1        0"
    expect output_of("status de") == ["gate   held", "hello  away in order 1, as item 2"]

    scenarios.move_clock(scenarios.day)
    expect output_of("status")[1] == "de               0     1     0        1"
    expect output_of("status de") == ["gate   waiting", "hello  away in order 1, as item 2"]
  })
}

test "status shows a line as held if its latest change will hold it" {
  with_a_rewrite_pending(() => {
    _ = output_of("order")
    rewrite("staden", "borgen")
    expect output_of("status de")[0] == "gate   held"
    expect output_of("order").has("Held back for changing often: 1 line")
  })
}
