import ./families { person, share, three_families }
import ./plan { Lapse }

test "each choice has its clause, which names everyone who could take" {
  plan = three_families()
  expect plan.shares.map(it => lapse_clause(plan, it)) == [
    "If Ann dies before me, this share passes down to their children Dee and Eli, in equal parts. "
      + "If Dee also dies before me, that part passes down to their children Fay and Gus, in equal parts. "
      + "If nobody is living to take it that way, it goes to Hal.",
    "If Bob dies before me, this share passes across to whichever of Ann and Cat survive me, "
      + "in proportion to their own shares. It has no backup.",
    "If Cat dies before me, this share goes to whichever of Hal and Eli survive me, in equal parts.",
  ]
}

test "a choice that leads to nobody isn't written as if it did" (lapse: Lapse) {
  alone = share(person("Ann"), 100, lapse)
  expect lapse_clause(Plan { shares: [alone] }, alone)
    == "If Ann dies before me, this share has no recipient."
  backed = share(person("Ann"), 100, lapse, backups: [person("Hal Jr.")])
  expect lapse_clause(Plan { shares: [backed] }, backed)
    == "If Ann dies before me, this share goes to Hal Jr."
}
