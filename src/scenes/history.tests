// What an inspector is told.
import server/scenarios
import ./helpers {
  after_landing, amend, changes_in_history, cod_and_haddock, expect_refused, ok, reconciling,
  respelling, sharing, three_hauls, weighed, without_clock,
}

test "history shows every version of a haul, who made it and why" with scenarios {
  after_landing(cod_and_haddock, () => {
    _ = ok("{amend} {reconciling}")
    _ = ok("slip --buyer 'Quay Fish' cod=402 haddock=165 --replaces 1 --by office --reason typo")
    _ = ok("amend --by office --reason 'one\nline' --set 1.2 cod=0 --set 2.2 cod=400")
    _ = ok("{amend} --set 1.3 ling=3")
    expect without_clock(ok("history 1")) == """
      tolerance: 10%

      haul 1  2027-01-04T06:00:00Z to 2027-01-04T09:30:00Z, at 57.25, -1.5
        1.1   recorded at sea, TIME
              kg: cod=300 haddock=80
        1.2   replaces 1.1, TIME
              amendment 1 by Ann, reconciled with slip 1
              reason: the scales
              changed: cod 300 -> 260, haddock 80 -> 120
              together with: 2.2
              kg: cod=260 haddock=120
        1.3   replaces 1.2, TIME
              amendment 2 by office, reconciled with slip 2
              reason: one\u{FFFD}line
              changed: cod 260 -> 0
              together with: 2.3
              kg: haddock=120
        1.4   replaces 1.3, TIME
              amendment 3 by Ann, reconciled with slip 2
              reason: the scales
              changed: ling 0 -> 3
              kg: haddock=120 ling=3

      slip 1  weighed by Quay Fish, entered TIME
              kg: cod=420 haddock=165

      slip 2  weighed by Quay Fish, entered TIME
              replaces slip 1, by office
              reason: typo
              kg: cod=402 haddock=165

      """
    expect ok("history").contains("changed: cod 170 -> 400")
    expect_refused("history 3", "there's no haul 3")
  })
}

test "history tells a computed figure from an observed one" with scenarios {
  after_landing(three_hauls, () => {
    _ = ok(sharing)
    expect without_clock(ok("history 2")).contains("""
        2.2   replaces 2.1, TIME
              amendment 1 by office, reconciled with slip 1
              reason: Weighed on the quay
              changed: cod 100 -> 78, haddock 0 -> 34, hadock 25 -> 0
              shared in proportion: cod, haddock
              together with: 1.2, 3.2
              kg: cod=78 haddock=34

      """)
    expect changes_in_history(1)
      == ["changed: cod 100 -> 90, haddock 50 -> 69", "shared in proportion: haddock"]
  })
}

test "history names just the species that the sharing changed, even if it undid a change"
    with scenarios {
  after_landing(three_hauls, () => {
    _ = ok(
      "{weighed} --share 1 {respelling} --keep 1 --move 3.1 2.1 cod=100 --set 3.1 cod=203 --set 1.1 ling=19"
    )
    expect changes_in_history(1) == ["changed: ling 20 -> 19"]
    expect changes_in_history(2)
      == ["changed: haddock 0 -> 39, hadock 25 -> 0", "shared in proportion: cod, haddock"]
  })
}
