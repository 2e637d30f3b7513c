# Naming Your Beneficiaries

A life insurance beneficiary form that shows who would receive what if some of the people you name died before you. It runs in the browser, saves there as you type, and sends nothing anywhere.

1. **Name** your beneficiaries, their shares, their children and their backups. For each share, choose whether it passes down that family, across to the others or straight to a backup.
2. **Review** it by crossing people out and watching a sample payment move. The form also tries each single death itself.
3. **Sign** and print the designation, which gives its consequences in plain sentences.

It isn't legal advice, and an insurer may need its own form. It's written in Stet, whose pages are experimental, and has been tried only in Chromium.

    stet run --watch    # serves it at http://127.0.0.1:8080, and needs Node 22.15 or later
    stet test           # some of the tests need Chromium
    stet prove
    stet release        # writes site/dist, whose host has to answer /name, /review and /sign with index.html

## Open questions

The spec leaves these open. The printed designation states each answer.

- **Does a share that passes across reach the children of another beneficiary who has also died?** Here it doesn't. It goes only to beneficiaries who are living themselves.
- **Do backups belong to a share or to the whole policy?** Here they belong to a share. To have one for the whole policy, pass every share across and name the same backup on each.
- **Does a gap forbid signing?** A *gap* is a share that one death would leave without a recipient. Here the signer may sign once they've ticked each gap to accept it.

## The rules

These always hold:

- The payments and the unassigned remainder add up to the sample, to the cent.
- Nobody who is crossed out receives anything.
- Every gap is pointed out before signing.

When a beneficiary has died:

- **Down:** each child who is living, or has a living descendant, counts for an equal part. A dead child's part passes down in the same way. Only people on the form count.
- **Across:** the living beneficiaries divide the share in proportion to their own.
- **Backups:** if that was the choice, or the choice finds nobody, the share's living backups take equal parts. A backup's children don't take their place.
- Otherwise the share is unassigned.

And on the form:

- Shares have up to two decimals and have to total 100%. No choice is made for you, and an unfinished form can't be reviewed or signed.
- One name is one person, whatever its capitals, spacing or invisible characters, and their children count wherever they're named. Nobody can be in one list twice, or be their own backup or descendant. The signer can't have the name of anyone on the form.
- A beneficiary's card has room for children and grandchildren. A row there that looks blank is ignored.
- The sample is in US dollars, from $0.01 to $999,999,999.99. Each division is rounded by itself, and its odd cents go to the largest remainders, or to the earliest on a tie.
- A signature counts only while the form says what was signed. It keeps the sample that it was signed with.

## What's proved

For every plan, sample and set of deaths, whenever the calculation returns:

- The payments and the remainder add up to the sample exactly, and none of them is negative.
- Nobody who is crossed out is paid.
- Each share is worth its percentage to within a cent, and a living beneficiary is paid all of theirs.
- After any one death, no money is unassigned except from a share that's listed as a gap.
- A signature can't be made unless every gap is in its list of accepted ones. So under a signed plan, one death strands money only from a share in that list.

It's also proved, on Stet's experimental model of a page, that the function that erases the form is called only after a yes in a dialog.

## What's only tested

- Who receives a lapsed share, and in what parts. That's compared with answers worked out by hand, and with a separate model on generated plans.
- Turning what's typed into a plan, which includes deciding that two names are one person.
- That the rows on the review page hold every payment.
- All that the page draws and says: its figures, ribbons, warnings and sentences, and the printout.
- That the accepted gaps are those that were ticked, that a change voids the signature, and saving, Undo and working in two tabs.

## The code

site/src/rules has the rules and the wording, with no vars or views. A `Form` is what's typed, checks.stet turns it into a `Plan`, and payout.stet divides a payment under that. desk.stet has the saved state. screens/ has the screens, whose parts are in editor/, flow/ and signing/.

The page uses Stet's look, icons, dialog, combobox, data_table and undo. It leaves these parts:

- **tree_view** selects one row and folds branches. Here several people are crossed out at once, and every row has to stay where its ribbon ends.
- **MultiSelect** would make children into chips, but each child needs room for their own children and for a message.
- **tabs**, since the steps are addresses, so that Back and a reload work.
- **toasts**, since the Undo button is always in reach and doesn't time out.
- **sortable**, since the order of the beneficiaries decides nothing but a tied cent.
