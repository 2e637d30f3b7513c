# Naming Your Beneficiaries

This page is a life insurance beneficiary form. Before you sign it, it shows who would receive what if some of the people you name died before you, and it points out any money that one death would leave with nobody to receive it.

It runs in the browser, saves there as you type, and sends nothing anywhere. It isn't legal advice, and your insurer may need its own form.

## Try it

You need Stet, and Node 22.15 or later. Run this in the project's folder:

    stet run --watch

1. Open http://127.0.0.1:8080 and click **Open the example**. The Name page shows a finished form with four beneficiaries. Each has a share, and a choice of where it goes if they die first: *down* to their children, *across* to the other beneficiaries, or straight to a *backup*.
2. Click **Review**. The page divides a sample payment of $500,000.00 among them.
3. Click the ✕ beside **Maya Lin** to cross her out. Her share passes down to her two children.
4. Cross out **Ruth Bell** too. Her share is to pass down, but she has no children and no backup, so it's *unassigned*. The page lists that as "1 gap to look at".

   | Who | Everyone is living | Maya has died | Maya and Ruth have died |
   |-|-:|-:|-:|
   | Elena Marsh | $250,000.00 | $250,000.00 | $250,000.00 |
   | Maya Lin | $125,000.00 | $0.00 | $0.00 |
   | Zoe Lin | $0.00 | $62,500.00 | $62,500.00 |
   | Leo Lin | $0.00 | $62,500.00 | $62,500.00 |
   | Daniel Marsh | $75,000.00 | $75,000.00 | $75,000.00 |
   | Ruth Bell | $50,000.00 | $50,000.00 | $0.00 |
   | Unassigned | $0.00 | $0.00 | $50,000.00 |

5. Click **Read it and sign**. The page shows the *designation*, which is the paper that you'd give your insurer, with the result of each single death in plain sentences. Crossing people out hasn't changed it.
6. Tick **I accept this gap**, type `Tom Marsh` under **Your full name**, and click **Sign the designation**. The page says "Signed", and **Print or save as PDF** prints it.

To make your own form, click **Name**, and then **Erase the form**. There you can also give a share a dollar *limit*, and name *contingents*, who take any money that finds nobody else.

## The rules

### What always holds

- The payments and the unassigned remainder add up to the sample, to the cent.
- Nobody who is crossed out receives anything.
- What's left of a share is never more than its limit, whoever receives it.
- Contingents receive, as contingents, only money that would otherwise be unassigned, and nothing is unassigned while any of them counts.
- Whoever dies, no sentence of the designation denies a payment that the Review page makes, and it says what becomes of all the money.
- Every *gap*, which is a share or an excess that one death would leave without a recipient, is pointed out before signing.

### Where the money goes

The payment is first divided by the percentages. A share that's worth more than its limit is cut down to that, and the rest is its *excess*.

**What's left of a share** goes to its beneficiary. If they've died, it goes the way that was chosen:

- If it passes down, each child who is living, or has a living descendant, counts for an equal part. A dead child's part passes down in the same way. Only people on the form count.
- If it passes across, the living beneficiaries divide it in proportion to their percentages, whatever their limits.
- If it goes straight to a backup, or the choice finds nobody, the share's own living backups take equal parts.

**An excess** goes to the living beneficiaries who have no limit, in proportion to their percentages. It never returns to its share, and it makes no difference whether its own beneficiary is living.

When the living beneficiaries or backups divide money in these ways, a dead one's children and backups don't take that one's place.

**A share or an excess that finds nobody in those ways** goes to the contingents, even while other beneficiaries live. It's unassigned if none of them counts.

- Contingents belong to the policy, and not to one share. They choose down or across, and have no backups or limits.
- A contingent *counts* if they're living, or if their choice is down and they have a living descendant on the form.
- Those who count divide the money in one step, in proportion to their percentages, and a dead one's part then passes down. So what passes across among contingents can reach a dead one's children.
- A contingent's choice and clause are about their own part alone. Another contingent's part still passes down through them, if they're that one's descendant.

A limit is on one share alone. Its beneficiary may receive more from other shares, or as a contingent, even out of their own excess.

Each share and each excess is divided separately, and each division is rounded by itself. Its odd cents go to the largest remainders, or on a tie to whoever is listed earlier.

### Filling in the form

- Percentages have up to two decimals. The beneficiaries' have to total 100%, and so do the contingents', if there are any.
- The sample and the limits are in US dollars, from $0.01 to $999,999,999.99, with at most two decimals. A blank "At most" means no limit, and at least one beneficiary has to have none.
- No choice is made for you, and an unfinished form can't be reviewed or signed.
- A beneficiary's or a contingent's card has room for children and grandchildren. A row there that's empty, apart from spaces and zero-width characters, is ignored.

### Names

- Every name, including the signer's, needs a letter, and can't be a usual way to say "nobody" in English, such as "none" or "N/A".
- One name is one person, whatever its capitals, extra spaces or invisible characters. Other names that have the same letters, such as "Bob Lee Jr" and "Bob Lee, Jr.", are refused until they're spelled one way or told apart. The signer's name can't have the same letters as anyone's on the form.
- Nobody can be in one list twice, or be their own backup or descendant. A contingent may also be a beneficiary, a child or a backup.
- A person's children count wherever that person is named. So a child who is listed only on someone's contingent card also counts when that person's own share passes down.
- An edit changes only its own row. If it takes that row from a name that other rows still have, a notice beside it gives the old name, says where that's still used, and says that the two now count as different people. The old name is the one that the row had before you began typing in it.
- That notice goes when the row has the old name again, or no other row has it, and Undo and Redo bring a form back with the notices that it had. It blocks nothing, and isn't printed or saved. It shows only on the Name page of the tab where you typed, and may not outlast leaving that page: a reload loses it.
- If any name in a list of people or of their payments has a comma, all of that list's items are separated by semicolons, even if there are just two. Other lists, such as a row's roles on the Review page, keep their commas.

### Gaps and signing

- The form tries each single death itself. A gap has to be accepted, by ticking it, before you can sign. Its warning offers contingents as a remedy, but not on the printout, where a form with no contingents never mentions them.
- If just one beneficiary has no limit, and no contingent would count after that one's death, each limited share's excess is a gap. That's so whatever the sample, since the policy can grow.
- If the sample gives a gap nothing to strand, because its share has no excess or comes to $0.00, its warning on the Review page says so, and that a larger payment could leave money unassigned. "Show me" doesn't change the sample.
- A signature counts only while the form says what was signed, which includes the limits, the contingents and their families. A later change to the sample, the signer's name or the policy number doesn't void it, and the signed designation keeps the old ones.
- A signature outlasts new wording that changes no payment. The form is saved, and not its words, so a signed designation is shown in the new wording.

## Limits

**The page knows people only by what you type.**

- Two cousins with one name are one person. "José" and "Jose", "Bob" and "Robert", or "Ann Lee" and "Lee, Ann" are two. One of those can be the other's backup or contingent, which hides a gap, and is still paid when the other is crossed out.
- A child or a backup who is typed as "no kids" or "NA" is taken for a person. That hides a gap too, and they're paid.
- A row is one person, as the Name page says. "my children" or "Tom and Sue" isn't refused, and takes one part and dies all at once.

**Some figures may surprise you.**

- Exact thirds can't be entered. "Make the shares equal" gives the odd hundredths of a percent to the first cards, so of $500,000 three people receive $166,700, $166,650 and $166,650.
- A limit can come to nothing, with no warning, if its beneficiary is also the contingent who receives the excess.
- A sample with a misplaced comma, such as "1500,000.00", is refused by a message that doesn't mention the comma.

**A signature is easy to make and to lose.**

- Enter in "Your full name" signs at once, even before the policy number is typed. On a narrow screen, a double click on "Sign the designation" can land on Print too.
- "Remove my signature" doesn't ask, and a removed signature can't be brought back.
- A signature that Undo brings back has its old name and policy number, and nothing says that any newer ones aren't on it.
- "Open the example" asks before it replaces your form, but doesn't say that the form is signed.

**Work can be lost.**

- A reload empties Undo, and so does any change that another tab saves, even a new sample.
- A browser that's killed can lose the last minute's changes.
- An older version of the page may be running after a rollback, or in a tab that was left open. One from before contingents shows a form that has them as blank, and typing there sets the saved form aside. One from before dollar limits shows a form without its limits and unsigned, and typing there loses both.

**The page has been tried only in Chromium,** and Stet's pages are experimental. Typing lags on a form with hundreds of people. On the narrowest phones, a word of some 35 letters runs out of a gap's warning.

## What's proved

The claims below hold for every form, sample and set of deaths. A *plan* is a finished form, as the calculation reads it. The proofs stop in four places:

- **They cover the calculation, and not the page or the printout.** The printed words, which are what an insurer would pay by, are only tested. So is all that the page draws, and that it hands the calculation what you typed, crossed out and ticked.
- **They take on trust how a field is read:** which number it holds, whether it's blank, what counts as a name, how a name is printed, and whether two names are one person.
- **"Within a cent" is about one payment from one share or excess.** Someone who receives several can be several cents from their exact total.
- **They don't say that the calculation finishes.** Its work, and a clause's length, double with each generation in which two of someone's descendants share their children, so some 15 such generations stall the page.

### The money

- The Review page's rows and the unassigned remainder add up to the sample exactly. Everyone who could be paid has just one row, which holds all that's paid to them.
- Nobody who is crossed out is paid, and no payment or remainder is negative.
- Each share is worth its percentage to within a cent. One that's worth more than its limit is cut down to exactly that, and no other has an excess. What's left pays out no more than the limit, and a living beneficiary is paid all of it.
- A dead beneficiary's share, and any excess, is paid to just the people that "Where the money goes" gives it to, and is unassigned only if there are none. Each payment is within a cent of its exact fraction, however many generations it passes through.
- While every beneficiary lives, no other death moves a cent.

### Nobody is passed over

- A share that's to pass down stays in that family while any of them lives.
- No living child, beneficiary, backup or contingent is passed over by a share that's to go their way, though a tiny part can round to $0.00.
- While any beneficiary with no limit is living, an excess goes to all the living ones who have no limit, and to nobody else.
- Nothing is unassigned while any contingent counts. A share that reaches the contingents is paid only to them, and to the descendants of those whose choice was down.
- Naming contingents takes nothing from anyone else. They receive only a share or an excess that would have been wholly unassigned.

### The plan is what you typed

- A form gives a plan just when it has no problems listed. It always has a problem if a card lacks a name, a readable share or a choice, if a limit can't be read, or if a blank row has a named child under it.
- On a form with no problems, two names that have the same letters are never two people.
- The plan has each beneficiary in order, with the relationship, percentage, limit, choice and backups on their card, and has no other share. The same goes for the contingents, who have no limits or backups.
- A beneficiary or contingent, and each of their descendants, has just the children that are listed under their name anywhere on the form, each once. Each of these people, and each backup, has a name that's spelled as it is somewhere on the form.

### Signing and erasing

- After any one death, no money is unassigned except from a share or an excess that's listed as a gap.
- Signing succeeds just when every gap has been accepted, and the signer has given a name that doesn't have the same letters as anyone's in the plan. So once it's signed, one death can leave money unassigned only through an accepted gap.
- A signature counts only while the form has the beneficiaries, contingents, shares, limits, choices, descendants and backups that were signed.
- If a saved signature is read back, it has the form, sample, signer and date that were saved with it, and accepts no further gap.
- "Erase the form" erases only after a yes in a dialog. This is proved on Stet's experimental model of a page, and covers no other way to lose work.

## What's checked as it runs

Whenever a plan is made, the page checks that the shares total 100%, that any contingents' percentages do, and that some share has no limit. It checks that a saved sample is in range as it reads it, and a saved signature has to pass the rules for signing again.

## What's only tested

Many tests use *drawn* families, which are random forms that name up to seven people. Most of those try each family both with and without contingents, and the main ones with and without limits too.

- **The clauses** are read as an insurer would read them, without the plan, for every set of deaths in each drawn family. That has to arrive at the rows' figures, give or take the rounding. The test also obeys the general sentences, and fails if they send any money nowhere.
- **The sentences** about the same families and deaths have to account for every cent that moves, give true reasons, and name whoever is left out.
- **What the page draws** is read back, including each row's name and roles, the figures, ribbons and warnings, the printout, and the example above. For 20 drawn families the printed clauses are compared with the printed consequences and the gaps to tick, and for four of those, without limits, with the Review page. For eight, "Show me" has to strand money from each gap, unless its warning says why it can't.
- **The payments** are compared with a separate model, and with answers worked out by hand. Only those answers check who gets an odd cent.
- **Reading the form** is tested, which includes deciding that two names are one person. A repeated name, one that names nobody, someone's own backup or descendant, and a limit on every beneficiary have to be refused, and a good form mustn't be.
- **Names in a sentence** mustn't run together if they have commas, or rearrange the words around them if they're written from right to left.
- **The notice of a changed name** is compared with a model, after random edits to six drawn families.
- **A signature** has to be saved rightly, come back after a reload, outlast a new sample or policy number, and be voided by each kind of change to the form.
- **Saving, erasing, Undo and working in two tabs** are tested, as is the example's asking before it replaces a form.

## The code

    stet test       # runs the tests, some of which need Chromium
    stet prove      # proves the claims
    stet release    # writes site/dist, whose host has to answer /name, /review and /sign with index.html

The code is in site/src, and most tests are beside what they test.

**rules/** has the rules and the wording, with no vars or views.

- A `Form` in form.stet is what's typed. checks.stet lists its problems, and planning.stet turns a form that has none into a `Plan`.
- payout.stet divides a payment under a plan, and statement.stet makes the Review page's rows from that. gaps.stet finds the gaps, single_deaths.stet tries each death, and signature.stet signs.
- clauses.stet words the designation, consequences.stet a scenario, gap_words.stet a gap, and old_names.stet the notice of a changed name. reasons.stet says why money finds nobody, titles.stet what to call a card, and prose.stet how to join a list.
- payout_claims.stet, portions.stet and as_typed.stet say what the proofs hold the code to, and proofs/ has the lemmas. Parts of these look like copies of the code. Keep them separate, or one slip would change both.

**desk.stet** has the saved state, and every change to it. desk/history.stet has the steps for Undo, and desk/notices.stet decides when a notice comes and goes.

**screens/** has the screens, whose parts are in editor/, flow/ and signing/. app.stet gives them their addresses.

**testing/** has the tests' helpers.

- forms.tests has small families, drawn.tests draws random ones, and plans.tests builds, pays and signs plans. steps.tests has what page tests often do.
- instructions.tests reads the printed clauses, insurer.tests pays by them, and listener.tests reads a scenario's sentences. They keep their own copies of the wording on purpose, and read it with reader.tests.

The page uses Stet's look, icons, dialog, combobox, data_table and undo. It leaves these parts:

- **tree_view** selects one row and folds branches. Here several people are crossed out at once, and every row has to stay where its ribbon ends.
- **MultiSelect** would make children into chips, but each child needs room for their own children and for a message.
- **tabs** aren't needed, since the steps are addresses, so that Back and a reload work.
- **toasts** aren't needed, since the Undo button is always in reach and doesn't time out.
- **sortable** would add little. Of the money, the order of the cards decides only a tied cent, and who gets the odd hundredths of a percent when the shares are made equal. Those percentages can be typed over.
