import ./samples { booking_of, plan_of }

fn booking_a(booking: Booking) -> Plan { plan_of([("A", booking)]) }

fn refusing(names: [Text]) -> Plan {
  Plan { bookings: Map(), refused: Map.of(names, name => (name, Refusal.no_room)) }
}

const was = booking_of(5, 10, 110)

test "a change has what each plan says of the ship" {
  expect changes_between(booking_a(was), refusing(["B", "A"])) == [
    Change { vessel: "A", before: :booked(was), after: :refused(:no_room) },
    Change { vessel: "B", before: :absent, after: :refused(:no_room) },
  ]
}

test "the order in which a plan lists its ships is no change" {
  expect changes_between(refusing(["A", "B"]), refusing(["B", "A"])) == []
}

test "changes are in order of character code" {
  changes = changes_between(refusing(["🚢", "a", "É", "B2", ""]), refusing(["Ａ", "B10", "B", "z"]))
  expect changes.map(change => change.vessel) == ["", "B", "B10", "B2", "a", "z", "É", "Ａ", "🚢"]
}

fn shown(after: Outcome) -> Text {
  "{Change { vessel: "A", before: :booked(was), after }}".trim_prefix(
    "A: 5.000 m, 1970-01-01T00:10:00Z to 1970-01-01T01:50:00Z -> "
  )
}

test "a line ends with a difference only if two arrivals differ" {
  expect shown(:booked(booking_of(5, 70, 170)))
    == "5.000 m, 1970-01-01T01:10:00Z to 1970-01-01T02:50:00Z (+60 min)"
  expect shown(:booked(booking_of(5, 5, 110)))
    == "5.000 m, 1970-01-01T00:05:00Z to 1970-01-01T01:50:00Z (-5 min)"
  expect shown(:booked(booking_of(5.001, 10, 111)))
    == "5.001 m, 1970-01-01T00:10:00Z to 1970-01-01T01:51:00Z"
  expect shown(:refused(:too_deep)) == "refused (too_deep)"
  expect shown(:absent) == "absent"
}

test "a plan that both books and refuses a ship can't be compared, even with itself" {
  both = Plan { ..booking_a(was), refused: refusing(["A"]).refused }
  expect changes_between(both, both) fails :in_old_plan("A")
  expect changes_between(booking_a(was), both) fails :in_new_plan("A")
}
