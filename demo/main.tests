import system { FakeStdout }

test "the report accounts for every shipment and charge" {
  var stdout = FakeStdout.new()
  with Console = edit stdout { main() }
  expect stdout.out.utf8_lossy() == """
    Matched by reference: S1 with C2
    Matched by date and weight: S2 with C1
    Matched by destination: S5 with C4, C5
    Held by date and weight: S3, S4 with C3
    Left over: S6
      reference: it has no key
      date and weight: every match for it was vetoed
      destination: the totals are 9 on the left and 8 on the right
    Left over: C6
      reference: it has no key
      date and weight: every match for it was vetoed
      destination: no leftover on the other side has its key
    Left over: C7
      reference: no leftover on the other side has its key
      date and weight: no leftover on the other side has its key
      destination: the totals are 9 on the left and 8 on the right

    """
}
