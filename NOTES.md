# Notes

## Open questions
There are none.

## Rules that always hold
Who may see and do what:
- A **visitor** can only join, sign in or reset a password.
- A **student** sees her own papers, and the open exams that are for Everyone or for a class that she's in. She may sit each of those once.
- An **examiner** writes, opens and closes their own exams, and sees those exams' papers. They keep their own classes. They can invite and disable students, and can't start a paper.
- An **admin** is an examiner who also gives out roles. That doesn't show them anyone else's exams, papers or classes. They can close the open exams of someone who has been disabled or made a student.

Marks:
1. An answer earns all of its part's marks if it's the true value, or follows exactly from the student's own earlier answers. Anything else earns none unless the part is credited, since there's no tolerance. Even an absurd slip or a deliberate 0 is followed.
2. So one slip costs marks only once, unless it leaves a part impossible to work out or write, as when she'd have to divide by her own 0, or write over 18 digits. Only the true value then earns that part's marks, and she's told so before she starts.
3. A revealed part never earns marks, even from a second open screen, or if it's credited. A reveal shows the true value, even after a slip, and that counts as her own answer for the parts that follow.

Papers:

4. Students never see one another's papers.
5. Only its student writes on a paper, and only while the exam is open.
6. Parts are done in order, and there's no going back. An answer or a reveal is never changed or taken back, and nor is a finished paper.
7. Every student gets a blank paper with personal starting numbers, which are within their ranges, never change, and let every part be worked out. No student is dealt numbers that a classmate has. Different numbers may happen to give the same answers.
8. While an exam is open, a student learns nothing of a hidden formula or an unrevealed true value, beyond what she can work out from her own paper and, once she has finished, its verdicts. Until she has finished, she isn't even told whether an answer was right. A refused Start doesn't break this rule. It tells her only that the sets have run out, though how many sets work can depend on a hidden formula.

Exams:

9. Only its examiner changes an exam, or sees it while it's a draft. The only exceptions are its closing on time, and an admin's closing it once its examiner has been disabled or made a student. An admin can't close a working examiner's exam.
10. Once an exam has been opened, its question and who it's set for never change, and it's never deleted.
11. A closed exam never opens again, since its students have seen the answers.

Classes:

12. Only its examiner sees a class's members, changes it, or sets an exam for it. A student never learns who else is in a class.
13. Only a member of its class is dealt a paper for a class's exam. To anyone else but its examiner, its address and every call answer as for an exam that doesn't exist. But a student who has started keeps her paper, may finish it and stays in the results, even if she's removed.
14. A member is never refused for want of a set. So an exam doesn't open with fewer sets than its class has members, and a paste is refused if it would leave an open exam without a set for each member who has no paper. A dealt set never comes back, and a member who is disabled or has no account counts until removed.
15. However an exam closes, it keeps its class's list as it stood then. Later changes to the class, even deleting it, don't alter who is in its results or who can see it.
16. A class isn't deleted while a draft or an open exam is set for it.

Credits:

17. Only its examiner credits a part or undoes that, and only once the exam has closed.
18. A credited part earns its full marks for everyone who sat the exam and didn't reveal it, even if she got it wrong or never reached it. It doesn't reach a student who revealed it, and the examiner is told so before confirming. Someone who was Absent stays Absent, with no score.
19. A credit never lowers a score, and no part earns more than it's worth. It changes no answer, verdict or working, no other part's marks, and neither what the exam is out of nor the figure for follow-through marks.
20. Undoing every credit gives back exactly the scores that there were before.

Addresses:

21. Whoever joins with a pasted address is that member, and nobody with a different mailbox is. An accented domain and its xn-- spelling are one mailbox. A paste is refused if a domain can't be matched for certain.

Screens:

22. A student can read each of her numbers whole, whatever its name, unit and length. Wherever a number is shown, it's in one piece, in any window from 360 pixels wide. Only a fraction that's too long for a line breaks, at its slash.

## Other rules that a user would notice
- A question has up to 12 starting numbers and 26 parts. A part is worth 1 to 20 marks.
- Start from an example is only offered while the title, the scene, the starting numbers and the parts are all empty. It leaves the switch for showing formulas as it is.
- Numbers are written as 12, -0.75 or 22/7, in up to 18 digits above and below the line. A comma or a mixed number is refused, since it could be read two ways.
- For 10 ÷ 3 a student writes 10/3, and 3.33 is wrong. Any equal fraction counts, so 84/12 is as good as 7.
- An examiner may ask for a part to be rounded. The rounded number is then that part's value, and later parts go on from it.
- Rounding takes a half away from zero. An answer with more decimal places than the part asks for is handed back unmarked, to be rounded.
- An exam can't be opened until its ranges give 30 different sets of starting numbers that work. A set doesn't work if a part divides by zero, or its true value needs over 18 digits, even before it's rounded.
- Nor can it be opened if a range's width, or that divided by its step, needs over 18 digits. The examiner is told that the range is too wide or its steps too fine, unless it also goes the wrong way.
- An opened exam's mark scheme has its worked example, with no warnings.
- While this browser holds unsaved changes to a draft, its screen and its confirmation for opening say so. It can still be opened, as it was saved. Save or Cancel in the editor ends the warnings, or Discard there if the changes clash with a later save. Another browser knows nothing of them.
- A draft's screen says about how many students there's room for, and an open exam's says exactly how many sets are left.
- When an exam for Everyone has no set left, Start is refused, and she's told to ask her examiner. Papers that shared a set before this was refused keep their numbers.
- Extra accounts can use up the sets of an exam for Everyone. The only help is then to open a copy with wider ranges.
- An exam can't be opened if a starting number can take several values and no part uses it. One that was opened before this was refused stays open.
- Nor can it be opened if two of its starting numbers or parts have the same id, which takes a direct call. In an exam that was opened before this was refused, such an id means the first starting number that has it, or else the first part.
- Once a question is otherwise ready, the editor and a draft's screen warn of each unrounded part whose true value, in any of 30 sets, isn't a decimal of at most 10 digits, not counting a 0 before the point. The exam may still open. The hint at every unrounded part asks for a fraction if the decimal is too long.
- The examiner chooses whether students see each part's formula while they work. They always see it once the exam has closed.
- A paper is finished when its last part is done, when its student hands it in early, or when the exam closes. Parts that weren't reached earn nothing, unless they're credited.
- Until the exam closes, a finished student sees only the question, her numbers, answers and reveals, each part's verdict and marks, her score, and a note that the working comes at closing. The rest then appears without a reload.
- Until a paper is finished, its examiner sees only how far the student has got. They then see all of it at once.
- Under Part by part, a closed exam has Credit this part, which asks first, and Undo credit, which doesn't. It has them even if nobody sat it. Several parts may be credited, repeating either call changes nothing, and a part that doesn't exist is refused. A copy has no credits.
- A credited part says Credited by the examiner under Part by part, and on each report whose score it raised. Its heading in the results' CSV is like Part c (credited). Every score, the average and the mark book follow without a reload.
- An exam may have a closing time, which can be moved until it has passed.
- An examiner who is made a student loses sight of their exams and those papers until they get the role back, and can't sit those exams. The exams stay as they were, unless an admin closes them.
- Under People, an admin sees how many open exams someone has who is disabled or has been made a student, and can close them all after confirming. Drafts stay as they are.
- A student who is made an examiner keeps her papers at their addresses, but her first screen no longer lists them.
- Anyone with an email address can make a student's account, so a student could rehearse an exam for Everyone on a second one. To stop that, set it for a class, or turn off joining in share/joining.stet.
- The average is the exact average of the finished papers to one decimal place, with a half going away from zero.
- Examiners see students' email addresses. A CSV has the rows that match its table's search.
- A class's name has up to 100 characters, isn't blank, and is unique among its examiner's, ignoring case and surrounding spaces. A class has up to 500 members, and a student may be in several.
- Members are pasted as email addresses, separated by new lines, commas or semicolons, and removed singly. Case, surrounding spaces and repeats are ignored. A paste is taken whole or refused whole, naming whatever isn't an address or has anything but ASCII before its @, or each exam that would be short of sets.
- A pasted accented domain is listed in its xn-- spelling, unless its member had already joined with the accented one, which may then be listed instead.
- Members that an earlier release saved stay as they were, even those that a paste would now refuse. One who had already joined in the other spelling shows No account yet until either spelling is pasted again, which replaces that entry. Closed exams keep their rows.
- A mailbox has one account. Either spelling of its domain signs in to it or resets its password, and the other spelling can't join, be invited or accept an invitation. If an earlier release gave each spelling an account, both still work, and a class has the one that was pasted first.
- An address needn't have an account. The class shows that, even for someone who is invited and hasn't accepted, and whoever joins with it is a member.
- A draft is set for one of its examiner's classes or for Everyone, and a new one is for Everyone. A copy keeps its class, if that still exists. Exam lists show the class's name, and a closed exam keeps the name that its class had then.
- The confirmation for opening names who the exam is for, and opening is refused if that has changed since. An exam doesn't open for an empty class. A draft warns of that, and of having fewer sets than members. That warning is an estimate, and opening counts the sets again.
- Changes to a class apply to its open exams without a reload. From its closing time on, an exam counts as closed.
- An examiner whose address is in a class counts as a member, and still can't sit its exams.
- The results and their CSV have a row for each member with no paper, saying Not started, or Absent once the exam has closed. The class's figures count them separately, and leave them out of the average.
- A class's mark book, also as CSV, has a row for each current member, and a column for each of its closed exams in the order they were created. A cell has her score or Absent, or is blank if she isn't in that exam's results. Her total is out of the marks of the exams that she sat, and is blank if she sat none.
