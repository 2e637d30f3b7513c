// Opens drawn families on the page, and checks what one part of it shows against another.
import test_tabs { BrowserTab, css }
import ./rules/gap_words { gap_title }
import ./rules/gaps { gaps_in }
import ./rules/money { Money }
import ./rules/payout { pay_out }
import ./testing/drawn { all_deaths, cast, drawn_form, drawn_plan }
import ./testing/instructions { Section }
import ./testing/insurer { Insurer, estate }
import ./testing/listener { Heard, hear_all }
import ./testing/plans { ids_of }
import ./testing/reader { Reader }
import ./testing/steps { is_signed, open_saved, try_to_sign }

with test_tabs

const sample: Money = 1_000_000.03

fn open_paper(seed: Int, has_contingents: Bool = false, has_limits: Bool = false) -> BrowserTab {
  form = drawn_form(u32(seed), has_contingents: has_contingents, has_limits: has_limits)
  open_saved(form, "/sign", sample: sample)
}

fn section_of(tab: BrowserTab, clauses: Str, general: Str) -> Section {
  Section {
    opening: tab.texts(css("p:has(+ {clauses})")).join(" "),
    gifts: tab.texts(css("{clauses} strong")),
    lapses: tab.texts(css("{clauses} p:last-child")),
    excesses: tab.texts(css("{clauses} .excess")),
    general: tab.texts(css(general)).join(" "),
  }
}

fn insurer_reading(tab: BrowserTab) -> Insurer {
  Insurer(
    section_of(tab, ".clauses", ".general"),
    section_of(tab, ".contingent-clauses", ".contingent-general"),
  )
}

fn read_usual_payments(line: Str) -> Map<Text, Money> {
  var reader = Reader(line), payments = Map<Text, Money>()
  reader.words("If everyone survives me, ")
  _ = reader.list((edit item) => {
    name = item.name()
    item.words(" receives ")
    payments[name] = item.dollars()
    name
  })

  reader.full_stop()
  payments
}

// What a story adds to someone's own share, less what it takes from that.
fn net_gain(name: Str, story: [Heard]) -> Money {
  story.sum(heard => heard.paid_to(name))
    - story.filter(heard => heard.beneficiary == name).sum(heard => heard.amount)
}

test "the printed consequences are what the printed clauses would pay" {
  set_time_limit(120s)
  tab = open_paper(each(0..20), has_contingents: each(false, true), has_limits: each(false, true))
  insurer = insurer_reading(tab)
  lines = tab.texts(css(".consequences li"))
  usual = read_usual_payments(lines[0])
  usual_story = lines[0].cut_text(" That is because ").1.map(words => hear_all(words)) else []
  var tried = List<Text>()
  for line in lines[1..] {
    var reader = Reader(line)
    reader.words("If only ")
    people = reader.names(last_link: "or")
    reader.words(" dies before me, ")
    changes: List<Heard> = if reader.sees("the payments stay the same.") {
      []
    } else {
      hear_all(reader.rest())
    }

    story =
      changes + usual_story.filter(heard => changes.all(it => it.beneficiary != heard.beneficiary))
    for dead in people {
      tried.push(dead)
      expect insurer.would_pay(estate, story.sum(heard => heard.stranded()), sample, [dead])
      for name in cast {
        own_share = (usual.get(name) else 0) - net_gain(name, usual_story)
        expect insurer.would_pay(name, own_share + net_gain(name, story), sample, [dead])
      }
    }
  }

  expect cast.all(name => tried.has(name) or not tab.has_text(css(".clauses"), name))
}

test "the review page's rows are what the printed clauses would pay, as everyone is crossed out" {
  set_time_limit(120s)
  tab = open_paper(each(0..4), has_contingents: each(false, true))
  insurer = insurer_reading(tab)
  tab.click("Review")
  people = tab.texts(css("label.recipient .name"))
  for last, name in people {
    tab.click("Cross out {name}")
    amounts = tab.texts(css(".recipient .amount")).map(text => read_dollars(text))
    expect amounts.sum(amount => amount) == sample
    for row, recipient in people + [estate] {
      expect insurer.would_pay(recipient, amounts[row], sample, people[..last + 1])
    }
  }
}

fn read_dollars(text: Str) -> Money {
  var reader = Reader(text)
  reader.dollars()
}

fn warned_of(tab: BrowserTab, selector: Str) -> List<Text> {
  tab.texts(css(selector)).map(warning => {
    var reader = Reader(warning)
    reader.words("If ")
    reader.name()
  })
}

test "each share that the printed clauses would strand is pointed out, and has to be ticked" {
  set_time_limit(120s)
  tab = open_paper(each(0..20), has_contingents: each(false, true), has_limits: each(false, true))
  insurer = insurer_reading(tab)
  gaps = cast.flat_map(name => insurer.stranded([name])).map(name => (name, "{name}'s share"))
    + insurer.stranded_excesses(cast).map(((dead, name)) => (dead, "{name}'s excess"))
  deaths = gaps.map(((dead, _)) => dead).sorted()
  expect warned_of(tab, ".gap p").sorted() == deaths
    and warned_of(tab, ".warnings.boxed p").sorted() == deaths

  for (_, stranded) in gaps {
    try_to_sign(tab, "Zed")
    expect tab.has_text(css(".refusal"), "accept each gap")
    tab.click("I accept this gap in {stranded}")
  }

  try_to_sign(tab, "Zed")
  expect is_signed(tab) and insurer_reading(tab) == insurer
}

test "“Show me” strands money from its gap, or else the warning says that a larger payment could" {
  set_time_limit(120s)
  seed = each(0..8)
  tab = open_paper(seed, has_limits: true)
  tab.click("Review")
  for typed in ["0.01", "1,000", "999,999,999.99"] {
    tab.type("Sample payment", typed)
    for at, gap in gaps_in(drawn_plan(u32(seed), has_limits: true)) {
      (name, is_excess) = (gap.share.beneficiary.name, gap.stranded == :excess)
      tab.click(
        if is_excess { "Show me the gap in {gap_title(gap)}" } else { "Show me {name}'s gap" }
      )
      is_shown = tab.texts(css(".story p"))
        .flat_map(words => hear_all(words))
        .any(
          heard => heard.beneficiary == name
            and (heard.over is not none) == is_excess
            and heard.stranded() > 0
        )
      expect tab.texts(css(".gap"))[at].contains("a larger payment could") == not is_shown
    }
  }
}

test "a card's hint allows for every way in which its children are paid from its share" {
  set_time_limit(120s)
  (seed, has_contingents) = (each(0..20), each(false, true))
  tab = open_paper(seed, has_contingents: has_contingents)
  plan = drawn_plan(u32(seed), has_contingents: has_contingents)
  tab.click("Name")
  hints = tab.texts(css(".beneficiary .relatives > :first-child > p small"))
  expect hints.size == plan.shares.size
  for dead in all_deaths() {
    for at, outcome in pay_out(plan, sample, ids_of(dead)).net_shares {
      if plan.shares[at].beneficiary.children.all(child => outcome.paid_to(child.id) == 0) {
        continue
      }

      way = match outcome.route {
        :across => "beneficiaries"
        :backups => "backups"
        :contingents => "contingents"
        else => "can take over"
      }

      expect hints[at].contains(way)
    }
  }
}

test "the Name page's lists of people can be told apart, whoever is in them" {
  set_time_limit(120s)
  tab = open_paper(each(0..20), has_limits: true)
  tab.click("Name")
  for words in tab.texts(css(".elsewhere")) {
    var reader = Reader(words)
    reader.words("Also counted, from elsewhere on this form: ")
    _ = reader.names()
    reader.end()
  }

  for words in tab.texts(css(".summary p.danger")) {
    var reader = Reader(words)
    reader.words("One death could leave ")
    _ = reader.list(read_owner, last_link: "or")
    expect reader.sees(" share ") or reader.sees(" excess ")
  }
}

fn read_owner(edit reader: Reader) -> Text {
  name = reader.name()
  reader.words("'s")
  name
}
