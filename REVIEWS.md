# Reviews

## 2027-01-08, after dollar limits

### Bugs

**1. The printed designation both gives an excess to the contingents and rules that out.**

*Input.* Name Mae Lee, with 20%, at most $50,000, across, and Al Lee, with 80%, across. Add the contingent Zoe Fox, with 100%, down. Keep the sample of $500,000, sign, and read the designation for the case in which only Al dies.

*Right answer.* Mae's $50,000 excess goes to Zoe, and every part of the designation agrees. README.md says that an excess goes to the contingents once no beneficiary without a limit is living, whether or not Mae is. The Review page pays it so.

*What it did.* Mae's clause has this paragraph:

> If this share is worth more than $50,000.00, it is cut down to that, whether or not **Mae Lee** survives me. The excess goes to Al Lee. If nobody is living to take the excess that way, it goes to the contingent beneficiaries.

The contingents' section then opens:

> A share goes to the contingent beneficiaries **only if nobody who is named in its clause above survives me.** […] an excess and what is left of its share count as two shares, and the clause of each is just the paragraph that says where it goes.

Mae is named in that paragraph, and she survives, so this section denies Zoe the $50,000 that the clause and the printed consequences give her. Read that way, nobody takes it, though the same paper says of gaps "There are none." It takes just one death, on the form that the page itself suggests for closing an excess's gap.

### For the owner to decide

I saw each of these, and none counts as a bug. README.md already tells of the first four.

- **A limit can come to nothing.** Give Mae 20%, at most $50,000, and Al 80%, down to a child, and make Mae the only contingent. With Al crossed out, she receives her own excess, and so her whole $100,000. The page says "No gaps". This goes with README.md's open question.
- **Some text hides a gap.** "Jose Ruiz" may be the only backup for "José Ruiz". The page says "No gaps", and pays him $500,000 while he's crossed out. A child typed as "no kids" or "NA" also closes a gap, and is paid.
- **A row is taken for one person, and so is a name.** With the children "Tom and Sue" and "Di Lee", Di receives half and not a third. Two cousins named John Lee have one row, and can only be crossed out together. Neither brings a warning.
- **The build from before limits loses them without a word.** It shows a signed form with its limits gone, ready to sign again. After one key in "Policy number" there, the new build has lost the limits and the signature too, and says nothing.
- **A signature that comes back brings its old name and policy number.** Sign as Tom Lee, for policy A-1. Change a limit, change the policy number to B-2, and then undo the limit. The designation is signed again, for A-1, with no notice that B-2 isn't on it.
- **"Show me" may show no gap.** Give Mae 20%, at most $150,000, and Al 80%, down to a child. Her excess is listed as a gap, but the sample of $500,000 has none. So "Show me" and the table of deaths have $0.00 unassigned, and nothing says to try a larger sample.
- **A signed form is easy to lose for good.** "Open the example" asks before it replaces a form, but doesn't say that the form is signed. After a reload, Undo can't bring it back.

### What I tried

All of it was on the built page, in Chromium. Nothing else went wrong.

- 200 random forms of up to ten people, with limits, contingents, shared children, ties, and samples from $0.01 to the largest. In 1,458 sets of deaths, each row matched a separate model of README.md's rules to the cent. Each form had the right number of gaps.
- Most of the ticket's cases, 20 ways to type a limit, and the longest values in fields from 320 to 1,280 pixels wide.
- Undo and Redo, typing in the middle of a name, the suggestions, two tabs, Erase, a save that's cut short, and signing on each side of the date line.
- A signature from the build before limits, which still counts and prints the same words. Printing in dark mode, names from right to left or with markup, and a loop of descendants.
- 200 people with 25 limits. Crossing someone out takes under 3 seconds, and the printout has 111 pages. Generations that share their children slow the Sign page to 4 seconds at 15 and a minute at 18, which no real family would reach.
