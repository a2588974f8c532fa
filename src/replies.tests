import ./samples
import ./ship { Position }

test "holds that have had no cargo are shown as clean" {
  voyage = Voyage(samples.ship(), Position { ..samples.start(), last_cargo: none })
  expect plan(voyage) == "FREE port=A holds=clean at=2100-01-01T00:00:00Z\nEND"
}

test settled {
  :award, 7, :awarded    => "OK 7 awarded"
  :award, 7, :rejected   => "REFUSED 7 rejected"
  :award, 7, :expired    => "REFUSED 7 expired"
  :award, 7, :withdrawn  => "REFUSED 7 withdrawn"
  :award, 7, none        => "REFUSED 7 unknown"
  :reject, 7, :awarded   => "REFUSED 7 awarded"
  :reject, 7, :withdrawn => "OK 7 withdrawn"
  :expire, 7, :withdrawn => "OK 7 withdrawn"
  :expire, 7, none       => "REFUSED 7 unknown"
}
