test "the clock is right around midnight and noon" {
  expect clock(0) == "12:00 am" and clock(59) == "12:59 am" and clock(8 * 60 + 5) == "8:05 am"
  expect clock(719) == "11:59 am" and clock(720) == "12:00 pm" and clock(1439) == "11:59 pm"
}

test "spans meet if they share even one minute" {
  span = Span { from: 10, to: 20 }
  expect span.meets(Span { from: 20, to: 30 }) and span.meets(Span { from: 0, to: 10 })
  expect not span.meets(Span { from: 21, to: 30 }) and not span.meets(Span { from: 0, to: 9 })
}

test "days are written in order, and a run of them as a range" {
  expect days_text(school_days) == "Mon–Fri"
  expect days_text([:friday, :monday, :wednesday]) == "Mon, Wed, Fri"
  expect days_text([:saturday, :sunday]) == "Sat, Sun"
  expect days_text([]) == "Never"
}
