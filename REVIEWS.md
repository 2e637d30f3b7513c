# Reviews

## 2027-01-08, after dollar limits

### Bugs

**1. The printed designation both gives an excess to the contingents and rules that out.**

*Input.* Name Mae Lee, with 20%, at most $50,000, across, and Al Lee, with 80%, across. Add the contingent Zoe Fox, with 100%, down. Keep the sample of $500,000, sign, and read the designation for the case in which only Al dies.

*Right answer.* Mae's $50,000 excess goes to Zoe, and every part of the designation agrees. README.md says that an excess goes to the contingents once no beneficiary without a limit is living, whether or not Mae is. The Review page pays it so.

*What it did.* Mae's clause has this paragraph:

> If this share is worth more than $50,000.00, it is cut down to that, whether or not **Mae Lee** survives me. The excess goes to Al Lee. If nobody is living to take the excess that way, it goes to the contingent beneficiaries.

The contingents' section then opens:

> A share goes to the contingent beneficiaries **only if nobody who is named in its clause above survives me.** […] an excess and what is left of its share count as two shares, and the clause of each is just the paragraph that says where it goes.

Mae is named in that paragraph, and she survives, so this section denies Zoe the $50,000 that the clause and the printed consequences give her. Read that way, nobody takes it, though the same paper says of gaps "There are none." It takes just one death, on the form that the page itself suggests for closing an excess's gap.

### For the owner to decide

I saw each of these, and none counts as a bug. README.md already tells of the first four.

- **A limit can come to nothing.** Give Mae 20%, at most $50,000, and Al 80%, down to a child, and make Mae the only contingent. With Al crossed out, she receives her own excess, and so her whole $100,000. The page says "No gaps". This goes with README.md's open question.
- **Some text hides a gap.** "Jose Ruiz" may be the only backup for "José Ruiz". The page says "No gaps", and pays him $500,000 while he's crossed out. A child typed as "no kids" or "NA" also closes a gap, and is paid.
- **A row is taken for one person, and so is a name.** With the children "Tom and Sue" and "Di Lee", Di receives half and not a third. Two cousins named John Lee have one row, and can only be crossed out together. Neither brings a warning.
- **The build from before limits loses them without a word.** It shows a signed form with its limits gone, ready to sign again. After one key in "Policy number" there, the new build has lost the limits and the signature too, and says nothing.
- **A signature that comes back brings its old name and policy number.** Sign as Tom Lee, for policy A-1. Change a limit, change the policy number to B-2, and then undo the limit. The designation is signed again, for A-1, with no notice that B-2 isn't on it.
- **"Show me" may show no gap.** Give Mae 20%, at most $150,000, and Al 80%, down to a child. Her excess is listed as a gap, but the sample of $500,000 has none. So "Show me" and the table of deaths have $0.00 unassigned, and nothing says to try a larger sample.
- **A signed form is easy to lose for good.** "Open the example" asks before it replaces a form, but doesn't say that the form is signed. After a reload, Undo can't bring it back.

### What I tried

All of it was on the built page, in Chromium. Nothing else went wrong.

- 200 random forms of up to ten people, with limits, contingents, shared children, ties, and samples from $0.01 to the largest. In 1,458 sets of deaths, each row matched a separate model of README.md's rules to the cent. Each form had the right number of gaps.
- Most of the ticket's cases, 20 ways to type a limit, and the longest values in fields from 320 to 1,280 pixels wide.
- Undo and Redo, typing in the middle of a name, the suggestions, two tabs, Erase, a save that's cut short, and signing on each side of the date line.
- A signature from the build before limits, which still counts and prints the same words. Printing in dark mode, names from right to left or with markup, and a loop of descendants.
- 200 people with 25 limits. Crossing someone out takes under 3 seconds, and the printout has 111 pages. Generations that share their children slow the Sign page to 4 seconds at 15 and a minute at 18, which no real family would reach.

## 2027-01-08, a second look at the same code

### Bugs

I found no new bug. The one above is still there, and it touches a second sentence. On its form, cross out Al and Zoe, and the Review page rightly leaves Mae's $50,000 excess unassigned. The printout leaves it to the policy only "if nobody in a share's clause survives me". Mae is in that clause and survives, so nothing printed says what becomes of it.

### For the owner to decide

I saw each of these, and none counts as a bug.

- **Correcting a name in one place makes two people of one, with no notice.** Give Mae Lee 50%, down to her child Al Lee, and give Al Lee 50%, down to his child Cy Lee. With Mae and Al crossed out, Cy receives $500,000. Now change Al's card to "Albert Lee". Mae's child is still "Al Lee", who has no children, so the same deaths pay Cy $250,000 and leave $250,000 unassigned. The page says "No gaps". README.md says that two names are two people, but not that an edit changes just one row.
- **Two contingents' clauses can seem to disagree.** Give Al Lee 100%, down, with no children. The contingents are Yan Fox, with 50%, down to her child Zoe Fox, and Zoe, with 50%, across, who has a child Kit Fox. Yan's clause says "If Zoe Fox also dies before me, that part passes down to their child Kit Fox". Zoe's says "If Zoe Fox dies before me, they are not counted, and nothing passes down in their place", and her card says of her children "This share doesn't pass down to them". With Al, Yan and Zoe crossed out, Kit receives all $500,000, as README.md's rules say. The paper agrees only if Zoe's sentence is read as being about her own 50%, which it doesn't say.
- **"Make the shares equal" favors the first cards.** Three people get 33.34%, 33.33% and 33.33%, so of $500,000 the first receives $166,700 and the others $166,650 each. Exact thirds can't be entered. README.md says that the order "decides nothing but a tied cent".
- **Names with commas run together on paper.** Three children print as "Lee, Ann, Lee, Bob and Cy Lee, Jr., in equal parts". "Lee, Ann" and "Mrs. Ann Lee" are also accepted as the only backup for "Ann Lee", which hides her gap.
- **A new sample in another tab empties Undo.** Remove a card, and then type a sample on the Review page in a second tab. The card and its children can't be brought back, though the other tab didn't change the form.
- **A signature is one key to make and one click to lose.** Enter in "Your full name" signs at once, before the policy number below it is typed. "Remove my signature" doesn't ask, and Undo doesn't bring it back.
- **Editing the sample in place is refused for a reason that isn't given.** Type a 1 in front of "500,000.00". The message asks for an amount from $0.01 to $999,999,999.99, and doesn't mention the missing comma.

### What I tried

All of it was on the release build, in Chromium, with real clicks and keys. I didn't check the arithmetic again. Nothing else went wrong.

- About 1,900 random steps in two tabs at once, across the three screens. There was no panic, and in 978 comparisons each tab showed what a newly opened one did.
- Double clicks on Sign at six screen sizes, and on Remove, Undo, Erase and a person's row. On a narrow screen, the second click of Sign lands on Print.
- Typing through a Japanese input method, the browser's own Undo, Back to a signed page that another tab had changed, losing the network, signing with storage full, and the links from a gap to its remedy.
- 20 pairs of like names in several scripts, and 17 odd percentages. Signing and reloading with names that have quotes, control characters, half an emoji or 100,000 letters.
- Signing under four other languages and ten time zones, three of them unknown to the browser. The first pages of a five-page PDF.
- Long names from 320 to 1,000 pixels wide. At 320, a word of 35 letters runs out of a gap's notice.
- Typing on large forms. A key on the Name page takes about 0.1 seconds with 40 people, 0.4 with 136 and 1.6 with 310.
