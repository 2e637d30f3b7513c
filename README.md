# Naming Your Beneficiaries

A life insurance beneficiary form that shows who would receive what if some of the people you name died before you. It runs in the browser, saves there as you type, and sends nothing anywhere. A browser that's killed can lose the last minute's changes.

1. **Name** your beneficiaries, their shares, their children and their backups. For each share, choose whether it passes down that family, across to the others or straight to a backup. A share may have a dollar limit. You may also name *contingent beneficiaries*, who take any share that finds nobody else.
2. **Review** it by crossing people out and watching a sample payment move. The form also tries each single death itself.
3. **Sign** and print the designation, which gives its consequences in plain sentences.

It isn't legal advice, and an insurer may need its own form. It's written in Stet, whose pages are experimental, and has been tried only in Chromium.

    stet run --watch    # serves it at http://127.0.0.1:8080, and needs Node 22.15 or later
    stet test           # some of the tests need Chromium
    stet prove
    stet release        # writes site/dist, whose host has to answer /name, /review and /sign with index.html

## The rules

These always hold:

- The payments and the unassigned remainder add up to the sample, to the cent.
- Nobody who is crossed out receives anything.
- What's left of a share is never more than its limit, whoever receives it.
- Contingents receive, as contingents, only money that would otherwise be unassigned, and nothing is unassigned while any of them counts.
- Whoever dies, no sentence of the designation denies a payment that the Review page makes, and it says what becomes of all the money.
- Every *gap*, which is a share or an excess that one death would leave without a recipient, is pointed out before signing.

When a share has a limit:

- The payment is first divided by the percentages. A share that's worth more than its limit is cut down to that, and the rest is its *excess*. What's left goes to its beneficiary, or passes on as below.
- The excess goes to the living beneficiaries who have no limit, in proportion to their percentages. A dead one's children and backups don't take their place. Each excess is divided and rounded by itself.
- If none of them is living, the excess goes to the contingents as a share would, and is otherwise unassigned, whether or not its own beneficiary is living. It doesn't return to its share.
- So if just one beneficiary has no limit, and no contingent would count after that one's death, each limited share's excess is a gap. That's so whatever the sample, since the policy can grow.
- The limit is on that share alone. Its beneficiary may receive more from other shares, or as a contingent, even out of their own excess. A share that passes across is still divided by the percentages.

When a beneficiary has died:

- **Down:** each child who is living, or has a living descendant, counts for an equal part. A dead child's part passes down in the same way. Only people on the form count.
- **Across:** the living beneficiaries divide the share in proportion to their own. The children of another beneficiary who has died don't take that one's place.
- **Backups:** if that was the choice, or the choice finds nobody, the share's living backups take equal parts. A backup's children don't take their place.
- **Contingents:** if the choice and the backups both find nobody, the share goes to the contingents who count, even while other beneficiaries live. Backups belong to a share, and contingents to the policy.
- Otherwise the share is unassigned.

When a share reaches the contingents:

- A contingent *counts* if they're living, or if their choice is down and they have a living descendant on the form. Their other choice is across, and they have no backups.
- Those who count divide it in one step, in proportion to their percentages. A dead one's part then passes down as above. So what passes across among contingents can reach a dead one's children.
- A contingent's choice and clause are about their own part alone. Another contingent's part still passes down through them, if they're that one's descendant.
- Each share is divided and rounded by itself, and a tie goes to the earlier contingent.

And on the form:

- Shares have up to two decimals and have to total 100%. So do the contingents' percentages, by themselves, if there are any. No choice is made for you, and an unfinished form can't be reviewed or signed.
- One name is one person, whatever its capitals, extra spaces or invisible characters, and their children count wherever they're named. Nobody can be in one list twice, or be their own backup or descendant. A contingent may also be a beneficiary, a child or a backup. So a child who is listed only on someone's contingent card also counts when that person's own share passes down.
- An edit changes only its own row. If it takes that row from a name that other rows still have, a notice beside it gives the old name, says where that's still used, and says that the two now count as different people. The old name is the one that the row had before you began typing in it. The notice goes when the row has that name again, or no other row has it. Undo and Redo bring a form back with the notices that it had.
- Other names that have the same letters, such as "Bob Lee Jr" and "Bob Lee, Jr.", are refused until they're spelled one way or told apart. The signer's name can't have the same letters as anyone's on the form.
- If any name in a list of people or of their payments has a comma, all of that list's items are separated by semicolons, even if there are just two. Other lists, such as a row's roles on the Review page, keep their commas.
- A beneficiary's or a contingent's card has room for children and grandchildren. A row there that's empty, apart from spaces and zero-width characters, is ignored.
- Any other name needs a letter, and can't be a usual way to say "nobody" in English, such as "none" or "N/A". That goes for the signer's too.
- The sample is in US dollars, from $0.01 to $999,999,999.99, with at most two decimals. Each division is rounded by itself, and its odd cents go to the largest remainders, or to the earliest on a tie.
- A beneficiary's "At most" is read as the sample is, and blank means no limit. At least one beneficiary has to have none. Contingents have no limits.
- A gap may be accepted by ticking it. Its warning offers contingents as a remedy, but not on the printout, where a form with no contingents never mentions them.
- If the sample gives a gap nothing to strand, because its share has no excess or comes to $0.00, its warning on the Review page says so, and that a larger payment could leave money unassigned. "Show me" doesn't change the sample.
- A signature counts only while the form says what was signed, which includes the limits, the contingents and their families. It keeps the sample that it was signed with.
- A signature outlasts new wording that changes no payment. The form is saved, and not its words, so a signed designation is shown in the new wording.

## Limits

- **A name is enough to say who someone is.** So two cousins with one name are one person, while "José" and "Jose", or "Bob" and "Robert", are two. One of those can be the other's backup or contingent, which hides a gap, and is still paid when the other is crossed out.
- **The notice of a changed name is only a reminder.** It blocks nothing, isn't printed and isn't saved. It shows only on the Name page of the tab where you typed, and may not outlast leaving that page: a reload loses it.
- **A row is one person,** as the Name page says. "my children" or "Tom and Sue" isn't refused, and takes one part and dies all at once.
- **A version of the page from before contingents can't read a form that has them,** and shows a blank one. That matters after a rollback, or in a tab that was left open, where typing would set the saved form aside.
- **A version from before dollar limits shows a form without its limits, and unsigned.** Typing there loses the limits and the signature.

## What's proved

These hold for every form, sample and set of deaths. A *plan* is a finished form, as the calculation reads it. The proofs share four limits:

- **They cover the calculation, and not the page or the printout.** The printed words, which are what an insurer would pay by, are only tested. So is all that the page draws, and that it hands the calculation what you typed, crossed out and ticked.
- **They take on trust how a field is read:** which number it holds, whether it's blank, what counts as a name, how a name is printed, and whether two names are one person. So someone who is spelled in two ways can be crossed out under one and paid under the other.
- **"Within a cent" is about one payment from one share or excess.** Someone who receives several can be several cents from their exact total. Who gets an odd cent is only tested.
- **They don't say that the calculation finishes.** Its work, and a clause's length, double with each generation in which two of someone's descendants share their children, so some 15 such generations stall the page.

**The money**

- The review page's rows and the unassigned remainder add up to the sample exactly. Everyone who could be paid has just one row, which holds all that's paid to them. That the row has the right name and roles is only tested.
- Nobody who is crossed out is paid, and no payment or remainder is negative.
- Each share is worth its percentage to within a cent, and a living beneficiary is paid all of theirs, up to any limit.
- While every beneficiary lives, no other death moves a cent.

**A limit**

- A share that's worth more than its limit is cut down to exactly that, and the rest is its excess. No other share has an excess.
- What's left of the share pays out no more than the limit, whoever receives it.
- While any beneficiary with no limit is living, an excess goes to all the living ones who have no limit, and to nobody else. They divide it by their percentages, each to within a cent.
- Otherwise it's divided among the contingents as a share is, or is unassigned if none of them counts.

**A share whose beneficiary has died,** or what's left of it after a limit

- It goes the way that was chosen if anyone there is living, or else to its living backups. If both find nobody, it goes to the contingents if any of them counts, and is otherwise unassigned.
- It's paid to just the people that the rules above give it to. Each payment is within a cent of its exact fraction, however many generations it passes through.
- A share that's to pass down stays in that family while any of them lives.
- No living child, beneficiary or backup is passed over by a share that's to go their way, though a tiny part can round to $0.00.

**The contingents**

- Nothing is unassigned while any contingent counts.
- Naming contingents takes nothing from anyone else. They receive only a share or an excess that would have been wholly unassigned.
- A share that reaches them passes over none who is living. It's paid only to contingents, and to the descendants of those whose choice was down.

**From the form to the plan**

- A form gives a plan just when it has no problems listed. That a good form has none is only tested.
- These are always problems: a card that lacks a name, a readable share or a choice; a limit that can't be read; and a blank row with a named child under it.
- On a form with no problems, two names that have the same letters are never two people.
- The plan has each beneficiary in order, with the relationship, percentage, limit, choice and backups on their card, and has no other share. The same goes for the contingents, who have no limits or backups.
- A beneficiary or contingent, and each of their descendants, has just the children that are listed under their name anywhere on the form, each once.
- Each of these people, and each backup, has a name that's spelled as it is somewhere on the form.

**Gaps and signing**

- After any one death, no money is unassigned except from a share or an excess that's listed as a gap.
- Signing succeeds just when every gap has been accepted, and the signer has given a name that doesn't have the same letters as anyone's in the plan. So once it's signed, one death can leave money unassigned only through an accepted gap.
- A signature counts only while the form has the beneficiaries, contingents, shares, limits, choices, descendants and backups that were signed. A later change to the signer's name, the policy number or the sample doesn't void it: the signed designation keeps the old ones.
- If a saved signature is read back, it has the form, sample, signer and date that were saved with it, and accepts no further gap. That it's saved rightly, and does come back after a reload, is only tested.

**Erasing**

- "Erase the form" erases only after a yes in a dialog. This is proved on Stet's experimental model of a page, and covers no other way to lose work. That the example asks before it replaces a form is only tested.

## What's only tested

Many of these are tried on *drawn* families, which are random forms that name up to seven people. Most of those tests try each family both with and without contingents, and the main ones with and without limits too.

- **The clauses.** A test reads them as an insurer would, without the plan, and has to arrive at the rows' figures, give or take the rounding. It tries every set of deaths in each drawn family. It also obeys the general sentences, such as those that open and end the contingents' section, and fails if they send any money nowhere.
- **The sentences.** On the same families and deaths, they have to account for every cent that moves, give true reasons, and name whoever is left out.
- **All that the page draws:** its figures, ribbons and warnings, and the printout. For 20 drawn families the printed clauses are compared with the printed consequences and the gaps to tick, and for four of those, without limits, with the review page. For eight, "Show me" has to strand money from each gap, unless its warning says why it can't.
- **Reading a field,** which includes deciding that two names are one person.
- **Refusing** a repeated name, one that names nobody, someone's own backup or descendant, or a limit on every beneficiary, and not refusing a good form.
- **The notice of a changed name,** which is compared with a model after random edits to six drawn families.
- That a name which is written from right to left is set apart from the words around it, and that names with commas don't run together.
- Who gets an odd cent.
- That the page voids its signature on each kind of change, and saving, erasing, Undo and working in two tabs.

The payments are also compared with answers worked out by hand, and with a separate model.

## What's checked as it runs

Whenever a plan is made, it's checked that the shares total 100%, that any contingents' percentages do, and that some share has no limit. A saved sample is checked to be in range as it's read, and a saved signature has to pass the rules for signing again.

## The code

site/src/rules has the rules and the wording, with no vars or views. A `Form` is what's typed, with a card for each beneficiary and contingent, checks.stet turns it into a `Plan`, payout.stet divides a payment under that, and statement.stet makes the rows. portions.stet and as_typed.stet say what the proofs hold that code to, so they have to stay separate from it. desk.stet has the saved state. screens/ has the screens, whose parts are in editor/, flow/ and signing/.

The page uses Stet's look, icons, dialog, combobox, data_table and undo. It leaves these parts:

- **tree_view** selects one row and folds branches. Here several people are crossed out at once, and every row has to stay where its ribbon ends.
- **MultiSelect** would make children into chips, but each child needs room for their own children and for a message.
- **tabs**, since the steps are addresses, so that Back and a reload work.
- **toasts**, since the Undo button is always in reach and doesn't time out.
- **sortable**, since the order of the beneficiaries decides nothing but a tied cent.
