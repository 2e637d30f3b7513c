import ../testing/drawn { all_deaths, drawn_plan }
import ../testing/forms { mother_with_a_limit, wife_or_else_children }
import ../testing/listener { Heard, hear }
import ../testing/plans { finished_plan, ids_of, person, share, three_families }
import ./money { Money }
import ./payout { pay_out }
import ./statement { Statement }

fn told(plan: Plan, dead: [Text], sample: Money = 1000) -> List<Text> {
  explain(plan, pay_out(plan, sample, ids_of(dead)))
}

test "each way that a share can go has its sentence" {
  expect told(three_families(), []).is_empty()
  expect told(three_families(), ["Ann", "Dee"])
    == ["Ann's $500.00 passes down the family: $125.00 to Fay, $125.00 to Gus and $250.00 to Eli."]
  expect told(three_families(), ["Bob"])
    == ["Bob's $300.00 passes across: $214.29 to Ann and $85.71 to Cat. None of it goes to Ivy."]
  expect told(three_families(), ["Cat", "Eli"])
    == ["Cat's $200.00 goes to the backups: $200.00 to Hal."]
  expect told(three_families(), ["Ann", "Dee", "Eli", "Fay", "Gus"])
    == ["Ann's $500.00 has nobody to pass down to, so it goes to the backup: $500.00 to Hal."]
}

test "a stranded share says why" {
  expect told(three_families(), ["Ann", "Bob", "Cat", "Dee", "Eli", "Fay", "Gus", "Hal", "Ivy"])
      .map(sentence => sentence.replace("is left without a recipient, because", "…"))
    == [
      "Ann's $500.00 … no listed descendant is living and no backup is living.",
      "Bob's $300.00 … no other beneficiary is living and no backup is named.",
      "Cat's $200.00 … no backup is living.",
    ]
}

test "a child who gets part of the share as a beneficiary isn't said to be left out" {
  ann = person("Ann", children: [person("Bob"), person("Cat"), person("Dee")])
  plan = Plan { shares: [share(ann, 50, :across), share(person("Bob"), 50, :across)] }
  expect told(plan, ["Ann"], sample: 10)
    == ["Ann's $5.00 passes across: $5.00 to Bob. None of it goes to Cat or Dee."]
}

test "a share that reaches the contingents says why, who has how much, and who is left out" {
  plan = finished_plan(wife_or_else_children())
  opening = "Wendy Lee's $1,000.00 goes to the contingents, because no backup is named"
  expect told(plan, ["Wendy Lee"]).join(" ")
    == "{opening}: $600.00 to Al Lee and $400.00 to Bo Lee."
  expect told(plan, ["Wendy Lee", "Al Lee", "Bo Lee"]).join(" ")
    == "{opening}: $500.00 to Cy Lee and $500.00 to Di Lee. None of it goes to Eve Lee."
}

test "a share that no contingent takes says that too" {
  plan = finished_plan(wife_or_else_children())
  expect told(plan, ["Wendy Lee", "Al Lee", "Bo Lee", "Cy Lee", "Di Lee", "Gus Lee"]).join(" ")
    == "Wendy Lee's $1,000.00 is left without a recipient, because no backup is named and "
      + "no contingent is living or has anyone to take their place. None of it goes to Eve Lee."
}

test "the sentences account for every cent that moves, whoever has died" (seed: u32, cents: u32) {
  set_time_limit(120s)
  (has_contingents, sample) = (each(false, true), Money.units(cents))
  plan = drawn_plan(seed, has_contingents: has_contingents, has_limits: each(false, true))

  // This is with no deaths and no limits.
  usual = pay_out(drawn_plan(seed, has_contingents: has_contingents), sample, [])
  for dead in all_deaths() {
    statement = Statement(plan, sample, ids_of(dead))
    story = explain(plan, statement.payout).map(sentence => hear(sentence))
    expect story.sum(heard => heard.stranded()) == statement.unassigned
    for row in statement.rows {
      lost = story.filter(heard => heard.beneficiary == row.member.name).sum(heard => heard.amount)
      gained = story.sum(heard => heard.paid_to(row.member.name))
      expect row.amount == usual.paid_to(row.member.id) - lost + gained
    }
  }
}

fn living(people: [Person], dead: [Text]) -> List<Text> {
  people.map(it => it.name).filter(name => not dead.has(name))
}

// The living descendants who have no living ancestor in between.
fn next_of_kin(parent: Person, dead: [Text]) -> List<Text> {
  dead_children = parent.children.filter(child => dead.has(child.name))
  living(parent.children, dead) + dead_children.flat_map(child => next_of_kin(child, dead))
}

fn bereaved(parent: Person, dead: [Text]) -> List<Text> {
  if dead.has(parent.name) { next_of_kin(parent, dead) } else { [] }
}

fn are_each_once(said: [Text], people: [Text]) -> Bool {
  Set.of(said) == Set.of(people) and said.size == Set.of(people).size
}

fn without_limits(plan: Plan) -> List<Person> {
  plan.shares.filter(it => it.limit is none).map(it => it.beneficiary)
}

fn is_true(words: Str, heard: Heard, plan: Plan, lapsed: Share, dead: [Text]) -> Bool {
  paid = heard.payments.map(((name, _)) => name)
  kin = next_of_kin(lapsed.beneficiary, dead)
  others = living(plan.shares.map(other => other.beneficiary), dead)
  unlimited = living(without_limits(plan), dead)
  backups = living(lapsed.backups, dead)
  contingents = living(plan.contingents.map(it => it.person), dead)
    + plan.contingents.filter(it => it.lapse == :down).flat_map(it => bereaved(it.person, dead))
  match words {
    "goes to the contingent" => plan.contingents.size == 1 and are_each_once(paid, contingents)
    "goes to the contingents" => plan.contingents.size > 1 and are_each_once(paid, contingents)
    "no contingent is living or has anyone to take their place" =>
      not plan.contingents.is_empty() and contingents.is_empty()
    "goes to the living beneficiaries who have no limit" => are_each_once(paid, unlimited)
    "no beneficiary without a limit is living" => unlimited.is_empty()
    "passes down the family" => lapsed.lapse == :down and are_each_once(paid, kin)
    "passes across" => lapsed.lapse == :across and are_each_once(paid, others)
    "goes to the backup" => lapsed.backups.size == 1 and are_each_once(paid, backups)
    "goes to the backups" => lapsed.backups.size > 1 and are_each_once(paid, backups)
    "no children are listed" => lapsed.lapse == :down and lapsed.beneficiary.children.is_empty()
    "has nobody to pass down to" | "no listed descendant is living" =>
      lapsed.lapse == :down and kin.is_empty()
    "has nobody to pass across to" | "no other beneficiary is living" =>
      lapsed.lapse == :across and others.is_empty()
    "no backup is named" => lapsed.backups.is_empty()
    "no backup is living" => not lapsed.backups.is_empty() and backups.is_empty()
    else => false
  }
}

test "a sentence gives the true way, the true reasons and everyone who is left out" (seed: u32) {
  set_time_limit(120s)
  plan = drawn_plan(seed, has_contingents: each(false, true))
  for dead in all_deaths() {
    story = explain(plan, pay_out(plan, 1000, ids_of(dead))).map(sentence => hear(sentence))
    lapsed = plan.shares.filter(it => dead.has(it.beneficiary.name))
    expect story.map(heard => heard.beneficiary) == lapsed.map(it => it.beneficiary.name)
    for at, heard in story {
      for words in heard.phrases { expect is_true(words, heard, plan, lapsed[at], dead) }
      tried_contingents = heard.phrases.any(words => words.contains("contingent"))
      var kin = next_of_kin(lapsed[at].beneficiary, dead)
      if tried_contingents {
        kin.append(plan.contingents.flat_map(it => bereaved(it.person, dead)))
      }

      expect are_each_once(heard.left_out, kin.filter(name => heard.paid_to(name) == 0))

      // If the signer's choice found nobody, that's said before anything about backups.
      expect heard.phrases[0].contains("backup") == (lapsed[at].lapse == :backups)
      if heard.payments.is_empty() { expect tried_contingents == not plan.contingents.is_empty() }
      if heard.payments.is_empty() or tried_contingents {
        expect heard.phrases.any(words => words.starts_with("no backup"))
      }
    }
  }
}

test "an excess has its sentence, whoever has died, and a share within its limit has none" {
  plan = finished_plan(mother_with_a_limit(contingent: "Zoe"))
  cut = "Mae Lee's $100,000.00 is cut down to its limit of $50,000.00. The excess of $50,000.00"
  across = "{cut} goes to the living beneficiaries who have no limit"
  why = "because no beneficiary without a limit is living"
  expect told(plan, [], sample: 250_000).is_empty()
  expect told(plan, ["Mae Lee"], sample: 500_000) == [
    "{across}: $31,250.00 to Al Lee and $18,750.00 to Bo Lee.",
    "Mae Lee's remaining $50,000.00 passes down the family: $50,000.00 to Sam Lee.",
  ]
  expect told(plan, ["Al Lee"], sample: 500_000)[0]
    == "{across}: $50,000.00 to Bo Lee. None of it goes to Cy Lee or Di Lee."
  expect told(plan, ["Al Lee", "Bo Lee"], sample: 500_000)[0]
    == "{cut} goes to the contingent, {why}: $50,000.00 to Zoe. None of it goes to Cy Lee or Di Lee."
  expect told(plan, ["Al Lee", "Bo Lee", "Cy Lee", "Di Lee", "Zoe"], sample: 500_000)[0]
    == "{cut} is left without a recipient, {why} and no contingent is living or has anyone to take their place."
}

test "an excess's sentence gives its limit, the true reasons and everyone who is left out" (
  seed: u32,
) {
  set_time_limit(120s)
  plan = drawn_plan(seed, has_contingents: each(false, true), has_limits: true)

  // With a sample of $100, a dollar is one percent.
  cut = plan.shares.filter(it => it.limit is some(limit) and it.percent.units > limit.units)
  for dead in all_deaths() {
    story = explain(plan, pay_out(plan, 100, ids_of(dead)))
      .map(sentence => hear(sentence))
      .filter(heard => heard.over is not none)
    expect story.map(heard => heard.beneficiary) == cut.map(it => it.beneficiary.name)
    for at, heard in story {
      expect heard.over?.units == cut[at].limit?.units
      for words in heard.phrases { expect is_true(words, heard, plan, cut[at], dead) }
      var elders = without_limits(plan)
      if living(elders, dead).is_empty() { elders.append(plan.contingents.map(it => it.person)) }
      kin = elders.flat_map(elder => bereaved(elder, dead))
      expect are_each_once(
        heard.left_out,
        kin.filter(name => heard.payments.all(((to, _)) => to != name)),
      )
    }
  }
}
