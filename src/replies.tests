import ./cargo { horizon }
import ./samples { day }
import ./ship { Position }

test "holds that have had no cargo are shown as clean" {
  voyage = Voyage(samples.ship(), Position { ..samples.start(), last_cargo: none })
  expect plan(voyage) == "FREE port=A holds=clean at=2100-01-01T00:00:00Z\nEND"
}

test "a cargo has only missed its dates if it loads after its own last loading time" {
  bid = Bid { ..samples.promised(samples.cargo("x", :ore, "B", "C", 8, 9)), late_loading: day(12) }
  passage = Passage { bid, starts_at: day(7), loads_at: day(9), free_at: day(15) }
  expect missed(Passage { ..passage, loads_at: each(day(9), day(9) + 999ms) }) == ""
  expect missed(Passage { ..passage, loads_at: each(day(9) + 1s, day(12)) })
    == " missed=2100-01-09T00:00:00Z"
}

test "a plan shows whole seconds, and only says that a cargo missed a time that it shows it after" (
  millis: u16,
) {
  ore = samples.cargo("ore", :ore, "B", "C", 8, 9)
  var voyage = Voyage(samples.ship(), samples.start())
  _ = voyage.offer(samples.costs, 1, ore)
  _ = voyage.promise(0)

  base = each(day(9) - 1s, day(9), horizon + 100 * 366 * 24h)
  _ = voyage.report(
    none,
    Position { port: "B", last_cargo: none, free_at: base + millis % 2_000 * 1ms },
    [],
  )

  shown = plan(voyage)
  expect not shown.contains(".")

  loads = time.parse(shown.cut_text(" loads=").1?.cut(' ').0 else "") else panic("it shows a time")
  expect shown.contains(" missed=") == (loads > ore.latest)
}

test settled {
  :award, 7, :awarded    => "OK 7 awarded"
  :award, 7, :rejected   => "REFUSED 7 rejected"
  :award, 7, :expired    => "REFUSED 7 expired"
  :award, 7, :withdrawn  => "REFUSED 7 withdrawn"
  :award, 7, none        => "REFUSED 7 unknown"
  :reject, 7, :awarded   => "REFUSED 7 awarded"
  :reject, 7, :withdrawn => "OK 7 withdrawn"
  :expire, 7, :withdrawn => "OK 7 withdrawn"
  :expire, 7, none       => "REFUSED 7 unknown"
}
