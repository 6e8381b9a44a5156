# Notes

## Open questions
Each says what the app does today.

- **What can an examiner do for a student who finds no set left?** Only open a copy with wider ranges, since an open exam can't be changed. Closing either exam shows its students the working, so the two should close together. Nothing warns of that.
- **May extra accounts use up an exam's sets?** They can, since anyone may join and every Start takes a set. With 30 sets, a few extra accounts lock out the last of a class. Turning off joining stops that.
- **Does a refused Start break rule 8?** It's taken not to. It tells her only that the sets have run out, though how many sets work can depend on a hidden formula.

## Rules that always hold
Who may see and do what:
- A **visitor** can only join, sign in or reset a password.
- A **student** sees the open exams and her own papers. Any student may sit any open exam, once.
- An **examiner** writes, opens and closes their own exams, and sees those exams' papers. They can invite and disable students, and can't start a paper.
- An **admin** is an examiner who also gives out roles. That doesn't show them anyone else's exams or papers. They can close the open exams of someone who has been disabled or made a student.

Marks:
1. An answer earns all of its part's marks if it's the true value, or follows exactly from the student's own earlier answers. Anything else earns none, since there's no tolerance. Even an absurd slip or a deliberate 0 is followed.
2. So one slip costs marks only once, unless it leaves a part impossible to work out or write, as when she'd have to divide by her own 0, or write over 18 digits. Only the true value then earns that part's marks, and she's told so before she starts.
3. A revealed part never earns marks, even from a second open screen. A reveal shows the true value, even after a slip, and that counts as her own answer for the parts that follow.

Papers:

4. Students never see one another's papers.
5. Only its student writes on a paper, and only while the exam is open.
6. Parts are done in order, and there's no going back. An answer or a reveal is never changed or taken back, and nor is a finished paper.
7. Every student gets a blank paper with personal starting numbers, which are within their ranges, never change, and let every part be worked out. No student is dealt numbers that a classmate has. Different numbers may happen to give the same answers.
8. While an exam is open, a student learns nothing of a hidden formula or an unrevealed true value, beyond what she can work out from her own paper and, once she has finished, its verdicts. Until she has finished, she isn't even told whether an answer was right.

Exams:

9. Only its examiner changes an exam, or sees it while it's a draft. The only exceptions are its closing on time, and an admin's closing it once its examiner has been disabled or made a student. An admin can't close a working examiner's exam.
10. Once an exam has been opened, its question never changes, and it's never deleted.
11. A closed exam never opens again, since its students have seen the answers.

## Other rules that a user would notice
- A question has up to 12 starting numbers and 26 parts. A part is worth 1 to 20 marks.
- Start from an example is only offered while the title, the scene, the starting numbers and the parts are all empty. It leaves the switch for showing formulas as it is.
- Numbers are written as 12, -0.75 or 22/7, in up to 18 digits above and below the line. A comma or a mixed number is refused, since it could be read two ways.
- For 10 ÷ 3 a student writes 10/3, and 3.33 is wrong. Any equal fraction counts, so 84/12 is as good as 7.
- An examiner may ask for a part to be rounded. The rounded number is then that part's value, and later parts go on from it.
- Rounding takes a half away from zero. An answer with more decimal places than the part asks for is handed back unmarked, to be rounded.
- An exam can't be opened until its ranges give 30 different sets of starting numbers that work. A set doesn't work if a part divides by zero, or its true value needs over 18 digits, even before it's rounded.
- An opened exam's mark scheme has its worked example, with no warnings.
- A draft's screen says about how many students there's room for, and an open exam's says exactly how many sets are left.
- When no set is left, Start is refused, and she's told to ask her examiner. Papers that shared a set before this was refused keep their numbers.
- An exam can't be opened if a starting number can take several values and no part uses it. One that was opened before this was refused stays open.
- Nor can it be opened if two of its starting numbers or parts have the same id, which takes a direct call. In an exam that was opened before this was refused, such an id means the first starting number that has it, or else the first part.
- Once a question is otherwise ready, the editor and a draft's screen warn of each unrounded part whose true value, in any of 30 sets, isn't a decimal of at most 10 digits, not counting a 0 before the point. The exam may still open. The hint at every unrounded part asks for a fraction if the decimal is too long.
- The examiner chooses whether students see each part's formula while they work. They always see it once the exam has closed.
- A paper is finished when its last part is done, when its student hands it in early, or when the exam closes. Parts that weren't reached earn nothing.
- Until the exam closes, a finished student sees only the question, her numbers, answers and reveals, each part's verdict and marks, her score, and a note that the working comes at closing. The rest then appears without a reload.
- Until a paper is finished, its examiner sees only how far the student has got. They then see all of it at once.
- An exam may have a closing time, which can be moved until it has passed.
- An examiner who is made a student loses sight of their exams and those papers until they get the role back, and can't sit those exams. The exams stay as they were, unless an admin closes them.
- Under People, an admin sees how many open exams someone has who is disabled or has been made a student, and can close them all after confirming. Drafts stay as they are.
- A student who is made an examiner keeps her papers at their addresses, but her first screen no longer lists them.
- Anyone with an email address can make a student's account, so a student could rehearse on a second one. To stop that, turn off joining in share/joining.stet, and invite the class.
- Examiners see students' email addresses. The CSV of results has the rows that match the table's search.
