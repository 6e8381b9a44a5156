# Reviews

## 2027-01-09: third review, of what the second left out
I read the code, and tried the built server by direct calls and in Chromium:
- **What a student reads:** her numbers at widths from 360 to 1920 pixels, numbers of 18 digits, and the messages that refuse an answer.
- **Sitting:** retyping an answer on a slow or dead network, Back between two papers, a session that ends mid-answer, and 500 students on 26 parts, where no answer took over 0.3 s.
- **The editor:** parts moved or removed and then a reload, two screens whose edits clash or pass the limit together, a draft deleted while it's being edited, and a half-typed closing time.
- **Accounts and mail:** invitations that are repeated, withdrawn or disabled, an ADMIN_EMAIL that's taken, a mail relay that refuses some addresses, and 30 students joining at once from one address behind a proxy.
- **Saved data:** a log that's cut short, emptied or damaged, and two servers on one folder. I couldn't try backups, since `stet deploy` needs a tool that wasn't installed.

I found two bugs. Both are in what the page shows, and the marking was right. I didn't try the second review's two bugs again, and the code hasn't changed since.

### Bug 1: a starting number with a long name is split across two lines
- **Input.** Name a starting number "Number of passengers on the morning bus", with no unit, from 48 to 48. Open the exam, and start it as a student in Chromium, in a window 1366 pixels wide.
- **Right answer.** Your numbers shows 48 in one piece. The name is within its 40 characters, and that panel is the only place where she can read the number.
- **What it did.** It showed 4 beside the name's first line, and 8 on the line below. In the same way, "Population of the town at the census" showed 144518 as 14451 and 8, and "Amount borrowed when the house was sold" showed 1250 as 125 and 0. A student who works from the first line loses that part's marks, and can't go back. It's the same at widths of 360, 1024 and 1920, and on her report.

### Bug 2: the message that refuses a number is garbled
- **Input.** A student types `1,234`, `1 1/2` or `€5` as an answer, and locks it in. Or an examiner types `1,000` under From, and saves the draft.
- **Right answer.** A sentence that can be read, such as "Write a number such as 1250, -0.75 or 22/7, with no commas and up to 18 digits."
- **What it did.** It said "This Write a number such as 1250, -0.75 or 22/7, with no commas and up to 18 digits.." It was right to refuse them.

### For the owner to decide
Both bugs have since been fixed. The second of these now has a warning, and README.md gives the rest as limits.

1. **An unsaved question stays in the browser after its examiner signs out.** Eve filled in New exam, and signed out without saving. Ann then signed in on that browser. The page showed her nothing of it, but its parts and hidden formulas were in the browser's local storage, which the developer tools show. This is what brings Eve's work back at her next sign-in, but it's a risk on a classroom's computer, and README.md doesn't mention it.
2. **An exam opens with no warning that it has an unsaved correction.** Eve changed (c)'s operation, and left the editor without Save or Cancel. Neither the draft's screen nor the confirmation mentioned the change, and the exam opened for good with the old formula. The draft's screen did show that old formula.
3. **A mark book doesn't tell two exams with one title apart.** A copy keeps its title, so a resit gives two columns headed "The school trip (out of 10)", with no date, in the CSV too. The total adds both sittings, as in 16 out of 20.
4. **Nobody can correct a name once its account is in use.** A student who joined as "=1+1" is that in every result and mark book, and neither her Account screen nor People can change it. The first admin's exams always say "Set by Admin".

## 2027-01-09: second review, after classes and credits
I read the code and its claims, and tried the built server by direct calls and in Chromium:
- **Marking:** 348 random papers with slips, reveals, rounding, unreached parts and credits. Every score agreed with Python's fractions.
- **Callers:** a visitor, an outsider, a classmate, an admin, an invited member, an examiner demoted with the results open, 16 credits at once, a closing time that passed while the server was down, and data from before classes.
- **The page:** live scores through a credit, a restart and an undo, double presses, a second screen answering during a reveal, a draft changed while it's being edited or opened, odd pastes, both CSVs, and a mark book of 500 members and 60 exams.

I found two bugs, and neither gives a paper a wrong score.

### Bug 1: a member whose address has an accented domain is kept out of the class's exams
- **Input.** Paste `uwe@schule-münchen.de` into 9A, and open an exam for 9A. In Chromium, Uwe chooses Create an account, types that same address, and joins with the mailed code.
- **Right answer.** He's a member and can sit the exam. The paste was accepted, and NOTES.md says of an address that "whoever joins with it is a member".
- **What it did.** The exam wasn't on his list, and its address said "There's no such exam, or it hasn't been opened yet." The class still had no account for him, and once the exam closed the mark book had him Absent. People lists him as `uwe@xn--schule-mnchen-3ob.de`. Pasting that spelling lets him in, as a second member.

### Bug 2: an average that ends in a half is sometimes rounded down
- **Input.** 20 students finish an exam. Seven score 7 and thirteen score 6, which is 127 marks.
- **Right answer.** The average is exactly 6.35, so it should show as 6.4. NOTES.md rounds a half away from zero, and the same figure shows 6.15 as 6.2, 6.25 as 6.3 and 6.45 as 6.5.
- **What it did.** It showed "Average score 6.3 / 10".

### For the owner to decide
Both bugs have since been fixed, and the owner has settled these. NOTES.md has today's rules, and README.md the limits.

I tried each of these, and each could hurt someone.

1. **A credit passes over a student who revealed the part.** This is the open question in NOTES.md. With (c) of the school trip credited, a student who got (a) and (b) right and then revealed (c) had 3. One who got only (a) and handed in had 5. The first one's report doesn't mention the credit.
2. **Closing an exam can give away the answers to its copy.** An exam is for one class, so a second class sits a copy, and that deals from the same ranges afresh. With 30 sets and 15 students on each, 8 on the copy had the same numbers as someone on the original. Closing the original showed its formulas and true values while they were still working. README.md says to close the two together, but the confirmation doesn't.
3. **Nobody can credit the exam of an examiner who has left.** An admin closed the exam of someone who had been made a student, and a credit was then refused for both of them. A faulty part's scores stand unless that person gets the role back.
4. **A paste takes addresses that the form for joining doesn't.** It took `éva@example.com`, which that form refuses in Chromium. It also took `o’neil@x.com`, `“ann@x.com”` and `•ann@x.com` with their curly quotes and bullet, as a word processor might leave them. The only sign is "No account yet".
5. **Searching the results for Absent finds nobody,** though 490 rows said it. A CSV goes by the search, so there's no way to download just those who missed an exam.
6. **The gaps that the owner has already accepted are as README.md says.** Her own 0 cost a second part, an exam whose only part is x ÷ x opened, a 31st account was refused by an exam for Everyone with 30 sets, and a range of 500 values had room for 494.

## 2027-01-09: independent review
I read the code and its claims, and tried the built server by direct calls and in Chromium:
- **Marking:** slips, reveals, rounding, her own zero, numbers of 18 digits and odd ways to write one.
- **Callers:** a stranger, a colleague, invitations to taken addresses, eight calls racing for each of 25 parts, a kill and a restart, and a class of 33 on 30 sets of numbers.
- **The page:** double presses, a reload after typing, two students at one computer, closing times across a clock change and past the year 9999, the largest question in four-byte characters, a draft opened while it's being edited, and a CSV of awkward names.

### Bug: an answer that follows from a slip is marked wrong if it's long before rounding
- **Input.** Part (a) is 7 ÷ 3, and part (b) is (a) × (a) to 2 decimal places. She divides the wrong way round, writes her calculator's 0.4285714286, and then answers 0.18.
- **Right answer.** Part (b) follows from her slip and earns its marks, since 0.4285714286 × 0.4285714286 is 0.1836…. NOTES.md only excepts an answer that would take over 18 digits to write.
- **What it did.** It marked (b) Wrong, and her report said "0.4285714286 × 0.4285714286 can't be worked out". The claims permitted this.
- **Now.** It's fixed, and proved not to happen. On 3,000 random answers with long working, the marks agree with Python's fractions, where 1,221 didn't before.

### For the owner to decide
The owner has since settled all eight, and NOTES.md has today's rules.

I tried each of these. The brief doesn't settle them, and each could hurt someone.

1. **A class that's larger than its sets shares numbers, and nobody is told.** With 30 sets, the 31st student got the first one's numbers. She handed in blank, and read his true values while he was still working. The search also misses sets: of 1,000 it found about 860. The app could refuse the late student, ask for the class's size on opening, or warn the examiner.
2. **Anyone can make a second account, and hand in blank to see the hidden formulas.** With 30 sets, the 30th account to start after her gets her own numbers, and so every value without a reveal. Turning off joining stops that, but a classmate who finishes early still sees the formulas. Showing reports only once the exam closes would stop both.
3. **One slip can cost marks twice, though the instructions say that it can't.** She wrote 0 for (a), and (b) divides by (a), so only the true value could earn (b). It's the same if she writes 3.333333333 for 10/3 and has to square it with no rounding, since 11.111111108888888889 is refused as too long. Such a part could get its marks, or be sent to the examiner, but free marks would reward a deliberate 0.
4. **A deliberate 0 earns marks with no work.** Answering 0 to a subtraction, and to the product and the quotient that follow it, scored 10 out of 11. The examiner could be shown such papers.
5. **A true value can be too long to type as a decimal.** An exam that multiplies 1000 by 1.05 ten times with no rounding opens. Its right answer, 1628.89462677744140625, is refused with a message about 18 digits, and she has to write 16679880978201/10240000000. The editor could warn of values that a calculator can't show.
6. **Different numbers needn't give different answers.** An exam opens even if the only starting number that varies is one that no part uses, and then the whole class has the same answers. The 30 sets could be counted by their true values.
7. **Nobody can close the exam of an examiner who has been disabled or made a student,** or see its results. Students can still start it. An admin could be allowed to close it or hand it on.
8. **Start from an example replaces a title that has been typed,** without asking. The button could go once there's a title, as it does for the other fields.
