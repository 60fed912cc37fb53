// Findings, and their retraction.
import server/scenarios
import ./console { ask, outcome, receive, record, run, with_incident }

with scenarios

test "a retracted finding is shown again at once, and is marked wherever it appears" {
  with_incident(() => {
    run("ann", ["finding Disk is full", "finding Began at 02:10"])
    expect receive("bob").contains("ann recorded a finding: Disk is full")

    run("cy", ["retract 4 wrong host"])
    expect receive("bob").ends_with("cy RETRACTED finding #4 (wrong host): Disk is full")
    expect ask("bob", "findings") == """
        #4 RETRACTED finding, by cy (wrong host): Disk is full
        #5 finding, by ann: Began at 02:10
      ok 2 findings
      """
    expect record("bob")[3] == "ann recorded a finding (RETRACTED in #6): Disk is full"
  })
}

test "only a finding that stands can be retracted, even after the incident has closed" {
  with_incident(() => {
    run("ann", ["finding Disk is full", "action ann Fail over", "close"])
    expect outcome("bob", "retract 4") == "bad_arguments"
    run("bob", ["retract 4 wrong host"])
    for id in [1, 4, 5, 99] { expect outcome("bob", "retract {id} no") == "not_a_finding" }
  })
}
